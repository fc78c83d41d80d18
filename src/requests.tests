import system { FakeDisk }
import ./store { used_store }

with Fs, Disk, FileInfo, FileControl = FakeDisk.new()

fn decision_on(number: Number) -> Decision {
  Decision { number, choice: :settle(:delivered), retries: 0 }
}

fn numbers_waiting(state: Store) -> List<Int> {
  waiting(state).map(request => request.decision.number)
}

test "requests wait oldest first, and each gets its own answer" {
  state = used_store()
  first = post("state", decision_on(7))
  _ = tasks.sleep(1ms)
  second = post("state", decision_on(3))
  expect numbers_waiting(state) == [7, 3] and first.answer() is none
  answer: Answer = each(:done, :refused("two\nlines"))
  waiting(state)[0].answer(state, answer)
  expect first.answer() == answer and second.answer() is none
  expect numbers_waiting(state) == [3]
}

test "a request whose maker has gone is dropped and cleared away" {
  state = used_store()
  posted = post("state", decision_on(1))
  late = waiting(state)
  if each(false, true) { posted.remove() } else { _ = take posted }
  expect waiting(state).is_empty()
  late[0].answer(state, :done)
  expect io.list_names("state") == ["aside", "lock", "queue", "sent", "state.json"]
}

test "an answer that was cut short is no answer, and can be given again" {
  state = used_store()
  posted = post("state", decision_on(1))
  posted.file.add(`{"refused":"a long reas`)
  expect posted.answer() is none
  waiting(state)[0].answer(state, :done)
  expect posted.answer() == :done
}
