// A dog sits facing the viewer, with its collar at the origin. Its leash can then come from any
// side.
import ../picture/breed { Breed, Ears, breed_on }
import ../rules/leash { Leash }

pub view Dog(leash: Leash, is_happy: Bool = false) {
  live breed = breed_on(leash)

  <g class="figure leash-{leash.name}" class.happy={is_happy} transform="scale({@breed.size})">
    <ellipse class="shade" cx="2" cy="41" rx="30" ry="6"/>
    <path class="tail" fill={@breed.coat} d="M14 34 C30 36 39 24 36 8 C31 10 29 24 15 24 Z"/>
    <Body breed={@breed}/>
    <path class="bandana" d="M-17 -6 L-16 3 Q-8 10 0 18 Q8 10 16 3 L17 -6 Z"/>
    <Head breed={@breed} is_happy={is_happy}/>
  </g>
}

// A dog's head and bandana, to stand for it in a list.
pub view Portrait(leash: Leash, is_happy: Bool = false) {
  <svg viewBox="-38 -62 76 82" aria-hidden="true">
    <g class="figure leash-{leash.name}" class.happy={is_happy}>
      <path class="bandana" d="M-19 -8 L-18 3 Q-8 10 0 18 Q8 10 18 3 L19 -8 Z"/>
      <Head breed={breed_on(leash)} is_happy={is_happy}/>
    </g>
  </svg>
}

view Body(breed: Breed) {
  <g fill={breed.coat}>
    for flip in [1, -1] {
      <g transform="scale({flip} 1)">
        <ellipse cx="15" cy="29" rx="9" ry="11"/>
        <path fill={breed.accent} d="M13 40 Q13 34 20 34 Q27 34 27 40 Z"/>
      </g>
    }
    <path d="M-13 -4 Q-19 16 -14 38 H14 Q19 16 13 -4 Z"/>
    <path class="flat" fill={breed.accent} d="M-10 2 Q-12 20 0 30 Q12 20 10 2 Z"/>
    if breed.marking == :spots {
      <path class="spots" d="M-10 17 h0 M9 22 h0 M-6 28 h0 M20 26 h0 M-20 27 h0"/>
    }
    <path class="line" d="M0 27 V38"/>
    <path
      fill={breed.accent}
      d="M-14 42 Q-15 34 -7 34 Q0 34 0 42 Z M14 42 Q15 34 7 34 Q0 34 0 42 Z"
    />
  </g>
}

view Head(breed: Breed, is_happy: Bool) {
  live stands_up = breed.ears is :pointed | :tall

  <g class="head">
    if @stands_up { <EarPair breed={breed}/> }
    <path
      fill={breed.coat}
      d="M0 -42 C14 -42 21 -32 22 -19 C23 -6 12 0 0 0 C-12 0 -23 -6 -22 -19 C-21 -32 -14 -42 0 -42 Z"
    />
    <Markings breed={breed}/>
    <ellipse class="flat" fill={breed.muzzle} cy="-10.5" rx="11.5" ry="9"/>
    if is_happy {
      <path class="tongue" d="M-4 -8 V-2 a4 4.5 0 0 0 8 0 V-8 Z"/>
      <path class="line" d="M-12.5 -22 q3.5 -5 7 0 M5.5 -22 q3.5 -5 7 0"/>
    } else {
      <path class="eyes" d="M-9 -23 h0 M9 -23 h0"/>
      <path class="glints" d="M-8.1 -24 h0 M9.9 -24 h0"/>
    }
    <path class="mouth" fill={breed.muzzle} d="M-7 -9.5 Q-3.5 -5 0 -10 Q3.5 -5 7 -9.5 M0 -10 V-13"/>
    <path class="nose" d="M-4 -17 Q0 -18.5 4 -17 Q3.5 -13 0 -12.5 Q-3.5 -13 -4 -17 Z"/>
    if not @stands_up { <EarPair breed={breed}/> }
  </g>
}

table ear_path(ears: Ears) -> Str {
  :floppy  => "M12 -40 C24 -42 32 -28 30 -15 C29 -8 21 -8 19 -15 C17 -24 16 -32 12 -40 Z"
  :long    => "M12 -40 C26 -42 33 -20 31 -3 C30 5 21 5 19 -3 C17 -16 17 -30 12 -40 Z"
  :pointed => "M5 -40 Q11 -51 19 -54 Q24 -42 20 -28 Z"
  :tall    => "M5 -40 Q11 -56 24 -60 Q29 -42 20 -27 Z"
  :folded  => "M11 -41 Q24 -44 29 -33 Q26 -25 21 -24 Q15 -31 11 -41 Z"
  :puffs   => "M18 -33 a7 7 0 0 1 12 6 a7 7 0 0 1 3 12 a7 7 0 0 1 -9 9 a7 7 0 0 1 -6 -11 a10 10 0 0 1 0 -16 Z"
}

view EarPair(breed: Breed) {
  for flip in [1, -1] {
    <g transform="scale({flip} 1)">
      <path fill={breed.ear_color} d={ear_path(breed.ears)}/>
      match breed.ears {
        :pointed => <path class="inner-ear" d="M11 -40 L17.5 -48 Q20 -41 18 -34 Z"/>
        :tall => <path class="inner-ear" d="M11 -40 Q15 -50 21.5 -53 Q23 -42 19 -33 Z"/>
        else => {}
      }
    </g>
  }
}

view Markings(breed: Breed) {
  <g fill={breed.accent}>
    match breed.marking {
      :plain => {}
      :blaze => <path class="flat" d="M-2 -41 H2 Q2 -24 9 -15 H-9 Q-2 -24 -2 -41 Z"/>
      :spots => <path class="spots" d="M-6 -34 h0 M7 -32 h0 M15 -12 h0 M-15 -14 h0"/>
      :cheeks => <path
        class="flat"
        d="M-21 -16 Q-12 -21 0 -16 Q12 -21 21 -16 Q19 -2 0 -1 Q-19 -2 -21 -16 Z M-12 -30 a3 2 0 1 0 6 0 a3 2 0 1 0 -6 0 M6 -30 a3 2 0 1 0 6 0 a3 2 0 1 0 -6 0"
      />
      :mask => <path
        class="flat"
        d="M0 -21 C-3 -37 -17 -35 -21 -17 Q-20 -2 0 -1 Q20 -2 21 -17 C17 -35 3 -37 0 -21 Z"
      />
      :beard => {
        <path d="M-10 -18 Q-18 -10 -17 1 L-10 -1 L-6 5 L0 1 L6 5 L10 -1 L17 1 Q18 -10 10 -18"/>
        <path class="flat" d="M-3 -27 Q-8 -34 -16 -27 Z M3 -27 Q8 -34 16 -27 Z"/>
      }
      :brows => <path
        class="flat"
        d="M-11 -30 a2.6 2 0 1 0 5.2 0 a2.6 2 0 1 0 -5.2 0 M6 -30 a2.6 2 0 1 0 5.2 0 a2.6 2 0 1 0 -5.2 0"
      />
      :topknot => <path d="M-12 -35 a7 7 0 0 1 -1 -13 a8 8 0 0 1 13 -5 a8 8 0 0 1 13 5 a7 7 0 0 1 -1 13 a8 8 0 0 1 -12 1 a8 8 0 0 1 -12 -1 Z"/>
    }
  </g>
}
