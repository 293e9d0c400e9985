// A line numbers the poles beyond each wire in one run, so two comparisons say if a pole is there.
import ./circuit { feeds }
import ./network { Network }

// Says whether the poles beyond each wire are just `pole..ends[pole]`.
pub spec fn are_run_ends(network: Network, ends: [Size]) -> Bool {
  ends.size == network.wires.size and every pole, end in ends {
    pole < end <= ends.size
      and every other in 0..ends.size { feeds(network, pole, other) == (pole <= other < end) }
  }
}

// It panics if the network isn't numbered as a Layout's lines are.
pub fn run_ends(network: Network) -> List<Size> {
  claim are_run_ends(network, result)

  count = network.pole_count()
  var ends = List.filled(count, count)
  for pole in 1..count {
    // The runs on the last pole's route are still open.
    invariant ends.size == count and are_ends_before(network, ends, pole, pole - 1)

    // This pole ends the runs of those on the last one's route, back to where it branches off.
    var open: Size = pole - 1
    while open != network.wires[pole].from {
      invariant open < pole and ends.size == count and are_ends_before(network, ends, pole, open)

      if open == 0 { panic("the poles beyond a wire are numbered in one run") }
      ends[open] = pole
      open = network.wires[open].from
    }
  }

  ends
}

// The same for the first `count` poles. Only the runs on the route to `open` may still grow.
spec fn are_ends_before(network: Network, ends: [Size], count: Int, open: Int) -> Bool {
  every pole, end in ends {
    (if pole >= count or feeds(network, pole, open) {
      end == ends.size
    } else {
      pole < end <= count
    }) and every other in 0..count { feeds(network, pole, other) == (pole <= other < end) }
  }
}
