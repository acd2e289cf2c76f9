// Shares out `jobs` jobs on each day. Each word of the answer is a day, with a child's initial for
// each job, or a dash if no child can do it.
fn rota(children: [Child], days: Size, jobs: Size, saved: SavedTurns = SavedTurns {}) -> Text {
  var chores = List<Chore>()
  for day in 0..days {
    for job in 0..jobs { chores.push(Chore { day, job }) }
  }

  names =
    share(children, chores, saved).map(turn => turn.child.map(at => children[at].name) else "-")
  names.chunks(jobs).map(day => day.join("")).join(" ")
}

fn child(name: Str, take excused_from: List<Size> = []) -> Child { Child { name, excused_from } }

test "children go in the order of the list" {
  expect rota([child("A"), child("B"), child("C")], 7, 1) == "A B C A B C A"
}

test "children swap jobs, even when the numbers would keep them on the same one" {
  expect rota([child("A"), child("B"), child("C"), child("D")], 4, 2) == "AB CD BA DC"
}

test "nobody has two jobs in a day while another child could have one" {
  for day in rota([child("A"), child("B"), child("C")], 12, 2).split(' ') {
    expect day[0] != day[1]
  }
}

test "an excused child gets their turns from the other jobs" {
  expect rota([child("A", [0]), child("B"), child("C")], 3, 2) == "BA CB CA"
}

test "a job that no child may do is given to none" {
  expect rota([child("A", [1]), child("B", [1])], 2, 2) == "A- B-"
  expect rota([], 2, 1) == "- -"
}

test "a tie goes to a child with no other job that day, even one who has done the job more" {
  chores = [(0, 1), (1, 0), (2, 2), (3, 2), (3, 1)].map(((day, job)) => Chore { day, job })

  // Before the last chore each has had the same number of turns, and only A has done job 1.
  turns = share([child("A", [2]), child("B", [0])], chores)
  expect turns.map(turn => turn.child) == [0, 0, 1, 1, 0]
}

const abc: List<Child> = [Child { name: "A" }, Child { name: "B" }, Child { name: "C" }]

// Reads a rota that's written as an answer is, and starts on day `first`.
fn turns_in(written: Str, first: Int) -> List<Turn> {
  var turns = List<Turn>()
  for at, day in written.split(' ').list() {
    for job, initial in day.bytes {
      turns.push(Turn { chore: Chore { day: first + at, job }, child: "ABC".find(initial) })
    }
  }

  turns
}

fn after(past: Str) -> SavedTurns {
  SavedTurns { past: turns_in(past, -past.split(' ').count()) }
}

fn saved_as(written: Str) -> SavedTurns {
  var helpers = Map<Chore, Size>()
  for turn in turns_in(written, 0) {
    if turn.child is some(child) { helpers[turn.chore] = child }
  }

  SavedTurns { helpers }
}

test "past turns count, and so do which job they were and how long ago" {
  expect rota(abc, 3, 1, after("A")) == "B C A"
  expect rota(abc, 3, 1, after("C B A")) == "C B A"
  expect rota(abc[..2], 1, 2, after("AB")) == "BA"
}

test "a child who is far behind starts one behind, and doesn't make up for lost time" {
  expect rota(abc, 4, 1, after("A B A B A B")) == "C C A B"
  expect rota(abc, 7, 1, after("A B A B A B")).count("C") == 3
}

test "saved turns are kept, unless a chore has come or gone" {
  expect rota(abc, 3, 1, saved_as("C C B")) == "C C B"
  expect rota(abc, 4, 1, saved_as("C C B")) == "A B C A"
  expect rota(abc, 2, 1, saved_as("C C B")) == "A B"
}

test "a job that no child may do doesn't undo the saved turns" {
  expect rota([child("A", [1]), child("B", [1])], 2, 2, saved_as("B B")) == "B- B-"
}

test "a saved turn is never kept for a child who is excused from it" {
  expect rota([child("A"), child("B", [0])], 2, 1, saved_as("B A")) == "A A"
}
