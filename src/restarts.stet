// Why what's proved of one run is enough for any number of them. This is a model, for the prover
// alone: each event is allowed just when the claim that its comment names allows it in the code.
import ./ledger { Ledger }

pub spec data Site {
  // All that billing has been given, in order.
  billed: List<Int>,
  // What the next start might find in the state file. A save that's cut short may last, or may not.
  findable: List<Ledger>,
  // `Commands.sent_up_to`, in the latest run. The lock keeps two from overlapping.
  sent_up_to: Int,
}

// A crash isn't an event, since a run may just be followed by another `start` at any point.
// `decisions.stand_in` is a `start`, and then perhaps an `undelivered` before each `save`.
pub spec type Event =
  | start(found: Ledger)
  | save(saved: Ledger, has_returned: Bool)
  | send(number: Int, reaches_billing: Bool)
  | undelivered(number: Int)

pub spec fn is_allowed(site: Site, event: Event) -> Bool {
  match event {
    // This is assumed of the disk.
    :start(found) => site.findable.has(found)
    // The claims of `Collector` and `Collector.save`.
    :save(saved, _) => saved.sent_up_to() >= site.sent_up_to
    // What `Commands.start_delivery` requires, and the first claim of `collector.run`.
    :send(number, _) => number > site.sent_up_to
      and every saved in site.findable { saved.next == number and saved.attempt is :started }
    // This is assumed of whoever gives the verdict.
    :undelivered(number) => not site.billed.has(number)
  }
}

pub spec fn after_event(site: Site, event: Event) -> Site {
  match event {
    // The claims of `Collector.open`.
    :start(found) => Site { ..site, sent_up_to: found.sent_up_to() }
    :save(saved, true) => Site { ..site, findable: [saved] }
    :save(saved, false) => Site { ..site, findable: site.findable + [saved] }
    :send(number, true) => Site { ..site, sent_up_to: number, billed: site.billed + [number] }
    :send(number, false) => Site { ..site, sent_up_to: number }
    // The claims of `Commands.next_ending` and `Commands.accept_undelivered`.
    :undelivered(number) if number == site.sent_up_to => Site { ..site, sent_up_to: number - 1 }
    :undelivered(_) => site
  }
}

// Returns none if one of the events isn't allowed.
pub spec fn after_events(first: Ledger, events: [Event]) -> Site? {
  event = events.last()
    else return Site { billed: [], findable: [first], sent_up_to: first.sent_up_to() }
  site = try after_events(first, events[..events.size - 1])
  if is_allowed(site, event) { after_event(site, event) } else { none }
}

spec fn is_increasing(numbers: [Int]) -> Bool {
  every later in 0..numbers.size {
    every earlier in 0..later { numbers[earlier] < numbers[later] }
  }
}

// Billing gets batches in strictly increasing order, and so never gets one twice.
pub proof fn billed_once_and_in_order(first: Ledger, events: [Event]) {
  claim if after_events(first, events) is some(site) { is_increasing(site.billed) }

  // That's because neither a run nor the disk forgets a batch that billing has.
  claim if after_events(first, events) is some(site) {
    every number in site.billed {
      number <= site.sent_up_to and every saved in site.findable { number <= saved.sent_up_to() }
    }
  }

  if events.size > 0 { billed_once_and_in_order(first, events[..events.size - 1]) }
}

// The rules don't get that by forbidding everything: a batch that a crash cut off is sent again.
pub proof fn a_doubt_can_end_in_delivery(first: Ledger, started: Ledger) {
  require first.next == 1 and first.attempt is :untried
  require started.next == 1 and started.attempt is :started
  claim after_events(first, [
    :save(started, true),
    :send(1, false),
    :start(started),
    :undelivered(1),
    :send(1, true),
  ])?.billed == [1]
}
