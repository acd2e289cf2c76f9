// Groups the days out of class into stays. Each stay gets one letter and one pack.

import ./calendar { Span }
import ./hosting { Keeper }

// A run of closed days with one host, or a whole uncovered break if `host` is none.
pub data Stay { days: Span, host: Size? }

spec fn is_hosted_by(keeper: Keeper, host: Size?) -> Bool {
  match keeper {
    :teacher => false
    :host(at) => host == at
    :nobody => host is none
  }
}

// The stay has the right host on each of its days, and doesn't start late or end early.
pub spec fn is_whole(stay: Stay, keepers: [Keeper]) -> Bool {
  0 <= stay.days.first
    and stay.days.last < keepers.size
    and every day in stay.days.first..stay.days.last + 1 { is_hosted_by(keepers[day], stay.host) }
    and (stay.days.first == 0 or not is_hosted_by(keepers[stay.days.first - 1], stay.host))
    and (stay.days.last + 1 == keepers.size
      or not is_hosted_by(keepers[stay.days.last + 1], stay.host))
}

pub spec fn is_in_a_stay(stays: [Stay], day: Int) -> Bool {
  any stay in stays { stay.days.first <= day <= stay.days.last }
}

// Each stay ends before the later ones start, so no day is in two of them.
pub spec fn is_in_order(stays: [Stay]) -> Bool {
  every later in 0..stays.size {
    every earlier in 0..later { stays[earlier].days.last < stays[later].days.first }
  }
}

fn end_of_run(keepers: [Keeper], first: Size) -> Size {
  require first < keepers.size
  claim first < result <= keepers.size
  claim every day in first..result { keepers[day] == keepers[first] }
  claim result == keepers.size or keepers[result] != keepers[first]

  var end = first + 1
  while end < keepers.size and keepers[end] == keepers[first] { end += 1 }
  end
}

pub fn group(keepers: [Keeper]) -> List<Stay> {
  claim every stay in result { is_whole(stay, keepers) }
  claim every day, keeper in keepers { keeper is :teacher or is_in_a_stay(result, day) }
  claim is_in_order(result)

  var stays = List<Stay>(), first = 0
  while first < keepers.size {
    invariant if 0 < first < keepers.size { keepers[first - 1] != keepers[first] }

    end = end_of_run(keepers, first)
    days = Span { first, last: end - 1 }
    match keepers[first] {
      :teacher => {}
      :host(host) => stays.push(Stay { days, host })
      :nobody => stays.push(Stay { days, host: none })
    }

    first = end
  }

  stays
}
