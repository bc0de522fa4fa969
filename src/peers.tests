import ./kernel { FakeKernel, Order }
import ./samples { master, process, snapshot }

// The processes whose fd 3 may still be matched, if every comparison gives this answer.
fn matchable(processes: [Process], order: Order) -> List<Int> {
  var all = snapshot(processes)
  with Kernel = FakeKernel { order } { find(edit all) }
  all.filter((_, each) => each.descriptors[3].target.pty is not none).keys()
}

fn holder(pid: Int, number: Int) -> Process { process(pid, "tmux", [(3, master(number))]) }

test "masters that are seen to differ aren't matched with the same terminal" {
  holders = [holder(10, 3), holder(11, 3), holder(12, 4)]
  expect matchable(holders, each(:same, :unknown)) == [10, 11, 12]
  expect matchable(holders, each(:before, :after)) == [12]
}

test "a master in another mount namespace isn't matched, and is no rival to ours" {
  contained = Process { ..holder(10, 3), has_other_mounts: true }
  expect matchable([contained, holder(11, 3)], each(Order.all)) == [11]
}
