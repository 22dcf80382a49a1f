// A whole new doodle unrolls from the hand. Any other change cuts that short.

pub var is_under_way = true

// This counts the doodles that have unrolled, so that each is drawn afresh.
pub var edition = 0

pub fn start() {
  @edition += 1
  @is_under_way = true
}

pub fn stop() { @is_under_way = false }

task finish {
  run while @is_under_way
  restart on @edition

  await sleep(3s)
  stop()
}
