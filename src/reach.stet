// The river below a dam, and the water that's on its way down it.
import ./units { Litres }

// Minutes, up to 30 days.
pub type Delay = Int where 0 <= it <= 43_200

// A minute's release arrives as a triangular wave. Its crest takes `travel` minutes, and it begins
// `spread` minutes before that and ends `spread` minutes after.
pub data Course { travel: Delay, spread: Delay } where spread <= travel

pub fn Course.longest(self) -> Size { @travel + @spread }

// `arrivals[n]` is the water that will leave the reach in n minutes.
pub type Reach { pub readonly course: Course, pub readonly arrivals: List<Litres> }
  claim @arrivals.size == @course.longest() + 1

pub fn Reach.new(course: Course) -> Reach {
  claim result.in_transit() == 0

  Reach { course, arrivals: List.filled(course.longest() + 1, 0) }
}

pub fn Reach.in_transit(self) -> Int { @arrivals.sum() }

// Lets a minute pass, in which `released` enters the reach. Returns the water that leaves it.
pub fn Reach.carry(edit self, released: Litres) -> Litres {
  claim @in_transit() + result == (old self).in_transit() + released

  @add_wave(released)
  arrived = @arrivals.remove(0)
  @arrivals.push(0)
  arrived
}

fn Reach.add_wave(edit self, released: Litres) {
  claim @in_transit() == (old self).in_transit() + released

  // The weights 1, 2, …, width, …, 2, 1 add up to width squared.
  width = @course.spread + 1
  var left: Int = released
  for weight in 1..width {
    invariant @arrivals.sum() + left == (old @arrivals).sum() + released

    share = released * weight / (width * width)
    @arrivals[@course.travel - width + weight] += share
    @arrivals[@course.travel + width - weight] += share
    left -= 2 * share
  }

  // The crest takes whatever rounding left over.
  @arrivals[@course.travel] += left
}
