// What the line under the picture says about the last thing that was tried.
import ../words { Shortage }

pub data Notice { text: Text, is_refusal: Bool = false }

pub var shown: Notice? = none

// If the browser had no room for a change, that's told in place of its news.
pub fn report(news: Notice?, shortage: Shortage = Shortage {}) {
  @shown = if shortage == Shortage {} {
    news
  } else {
    Notice { text: words.no_room_for(shortage), is_refusal: true }
  }
}

pub fn dismiss() { @shown = none }
