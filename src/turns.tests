// Shares out `jobs` jobs on each day. Each word of the answer is a day, with a child's initial for
// each job, or a dash if no child can do it.
fn rota(children: [Child], days: Size, jobs: Size) -> Text {
  var chores = List<Chore>()
  for day in 0..days {
    for job in 0..jobs { chores.push(Chore { day, job }) }
  }

  names = share(children, chores).map(turn => turn.child.map(at => children[at].name) else "-")
  names.chunks(jobs).map(day => day.join("")).join(" ")
}

fn child(name: Str, take excused_from: List<Size> = []) -> Child { Child { name, excused_from } }

test "children go in the order of the list" {
  expect rota([child("A"), child("B"), child("C")], 7, 1) == "A B C A B C A"
}

test "children swap jobs, even when the numbers would keep them on the same one" {
  expect rota([child("A"), child("B"), child("C"), child("D")], 4, 2) == "AB CD BA DC"
}

test "nobody has two jobs in a day while another child could have one" {
  for day in rota([child("A"), child("B"), child("C")], 12, 2).split(' ') {
    expect day[0] != day[1]
  }
}

test "an excused child gets their turns from the other jobs" {
  expect rota([child("A", [0]), child("B"), child("C")], 3, 2) == "BA CB CA"
}

test "a job that no child may do is given to none" {
  expect rota([child("A", [1]), child("B", [1])], 2, 2) == "A- B-"
  expect rota([], 2, 1) == "- -"
}

test "a tie goes to a child with no other job that day, even one who has done the job more" {
  chores = [(0, 1), (1, 0), (2, 2), (3, 2), (3, 1)].map(((day, job)) => Chore { day, job })

  // Before the last chore each has had the same number of turns, and only A has done job 1.
  turns = share([child("A", [2]), child("B", [0])], chores)
  expect turns.map(turn => turn.child) == [0, 0, 1, 1, 0]
}
