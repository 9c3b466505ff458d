// The river below a dam, and the water that's on its way down it.
import ./units { Litres }

// Minutes, up to 30 days.
pub type Delay = Int where 0 <= it <= 43_200

// A minute's release arrives as a triangular wave. Its crest takes `travel` minutes, and it begins
// `spread` minutes before that and ends `spread` minutes after.
pub data Course { travel: Delay, spread: Delay } where spread <= travel

pub fn Course.longest(self) -> Size { @travel + @spread }

// How much of a minute's release leaves the reach `delay` minutes later. The crest has all that's
// not in the two slopes.
pub spec fn Course.share(self, released: Int, delay: Int) -> Int {
  if delay == @travel { return released - 2 * @slope(released, @spread) }
  if (delay - @travel).abs() > @spread { return 0 }
  @part(released, @spread + 1 - (delay - @travel).abs())
}

spec fn Course.part(self, released: Int, weight: Int) -> Int {
  released * weight / ((@spread + 1) * (@spread + 1))
}

// The water in the first `minutes` of a wave, before its crest.
spec fn Course.slope(self, released: Int, minutes: Int) -> Int {
  if minutes <= 0 { 0 } else { @slope(released, minutes - 1) + @part(released, minutes) }
}

// `arrivals[n]` is the water that will leave the reach in n minutes.
pub type Reach { pub readonly course: Course, pub readonly arrivals: List<Litres> }
  claim @arrivals.size == @course.longest() + 1

pub fn Reach.new(course: Course) -> Reach {
  claim result.course == course and every due in result.arrivals { due == 0 }

  Reach { course, arrivals: List.filled(course.longest() + 1, 0) }
}

pub fn Reach.in_transit(self) -> Int { @arrivals.sum() }

// The water that will leave in `delay` minutes, once `released` has entered in this one.
pub spec fn Reach.due(self, released: Int, delay: Int) -> Int {
  (@arrivals.get(delay) else 0) + @course.share(released, delay)
}

// Lets a minute pass, in which `released` enters the reach. Returns the water that leaves it.
pub fn Reach.carry(edit self, released: Litres) -> Litres {
  claim @arrivals.sum() + result == (old @arrivals).sum() + released

  // The new wave joins those on their way, and they all come a minute nearer.
  claim @course == old @course and result == (old self).due(released, 0)
  claim every delay, water in @arrivals { water == (old self).due(released, delay + 1) }

  // None of a release is due before its wave begins, or after that has ended.
  claim if @course.travel > @course.spread { result == (old @arrivals)[0] }
  claim every delay in 1..@course.travel - @course.spread {
    @arrivals[delay - 1] == (old @arrivals)[delay]
  }

  claim @arrivals[@course.longest()] == 0

  @add_wave(released)
  arrived = @arrivals.remove(0)
  @arrivals.push(0)
  arrived
}

fn Reach.add_wave(edit self, released: Litres) {
  claim @arrivals.sum() == (old @arrivals).sum() + released
  claim @course == old @course
  claim every delay, water in @arrivals { water == (old self).due(released, delay) }

  // The weights 1, 2, …, width, …, 2, 1 add up to width squared.
  width = @course.spread + 1
  var left: Int = released
  for weight in 1..width {
    invariant @arrivals.sum() + left == (old @arrivals).sum() + released
    invariant left == released - 2 * @course.slope(released, weight - 1)
    invariant every delay, water in @arrivals {
      water
        == if (delay - @course.travel).abs() > width - weight {
          (old self).due(released, delay)
        } else {
          (old @arrivals)[delay]
        }
    }

    share = released * weight / (width * width)
    @arrivals[@course.travel - width + weight] += share
    @arrivals[@course.travel + width - weight] += share
    left -= 2 * share
  }

  // The crest takes whatever rounding left over.
  @arrivals[@course.travel] += left
}
