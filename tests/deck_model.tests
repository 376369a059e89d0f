// Compares a deck with sets that list every value.

import unused { Deck, Exclusion, Range, Status }

// Few enough values that the steps often meet.
type Value = Int where -6 <= it <= 6
type Ends = (Value, Value)
data Domain { ranges: List<Ends>, holes: List<Ends> }

type Step =
  | draw
  | claim_value(Value)
  | put_back(Value)
  | add(Domain)
  | exclude(List<Ends>)
  | start_round
  | save_and_restore

type Model { available: Set<Int> = Set(), dealt: Set<Int> = Set(), excluded: Set<Int> = Set() }

fn Model.status(self, value: Int) -> Status {
  if @available.has(value) { :available } else if @dealt.has(value) { :dealt } else { :outside }
}

fn Model.add(edit self, domain: Domain) -> Int {
  var added = 0
  for value in -6..=6 {
    is_described = is_between(domain.ranges, value) and not is_between(domain.holes, value)
    if is_described and @status(value) == :outside and not @excluded.has(value) {
      @available.add(value)
      added += 1
    }
  }

  added
}

fn Model.exclude(edit self, ends: [Ends]) -> Exclusion<Int> {
  var exclusion = Exclusion<Int> { removed: 0, dealt: [] }
  for value in -6..=6 {
    if not is_between(ends, value) { continue }
    @excluded.add(value)
    if @available.swap_remove(value) { exclusion.removed += 1 }
    if @dealt.has(value) { exclusion.dealt.push(value) }
  }

  exclusion
}

fn Model.deal(edit self, value: Int) {
  @available.swap_remove(value)
  @dealt.add(value)
}

fn Model.start_round(edit self) -> Int {
  taken_back = @dealt.size
  @available.add_all(@dealt.difference(@excluded))
  @dealt.clear()
  taken_back
}

fn is_between(ends: [Ends], value: Int) -> Bool {
  ends.any(((a, b)) => a <= value <= b or b <= value <= a)
}

fn to_ranges(ends: [Ends]) -> List<Range> { ends.map(((a, b)) => Range(min(a, b), max(a, b))) }

fn take_step(edit deck: Deck, edit model: Model, step: Step) {
  match step {
    :draw => if deck.draw() is some(value) {
      expect model.status(value) == :available
      model.deal(value)
    } else {
      expect model.available.is_empty()
    }
    :claim_value(value) => match model.status(value) {
      :available => {
        deck.claim(value)
        model.deal(value)
      }
      :dealt => expect deck.claim(value) fails :already_dealt
      :outside => expect deck.claim(value) fails :outside
    }
    :put_back(value) => match model.status(value) {
      :dealt => {
        deck.put_back(value)
        model.dealt.swap_remove(value)
        if not model.excluded.has(value) { model.available.add(value) }
      }
      :available => expect deck.put_back(value) fails :not_dealt
      :outside => expect deck.put_back(value) fails :outside
    }
    :add(domain) => {
      expect deck.add(to_ranges(domain.ranges), to_ranges(domain.holes)) == model.add(domain)
    }
    :exclude(ends) => expect deck.exclude(to_ranges(ends)) == model.exclude(ends)
    :start_round => expect deck.start_round() == model.start_round()
    :save_and_restore => {
      var original = copy deck
      deck = Deck.restore(deck.save())
      var restored = copy deck
      for _ in 0..=model.available.size { expect restored.draw() == original.draw() }
    }
  }
}

test "a deck agrees with the model after every step" (
  seed: Int,
  domain: Domain,
  steps: List<Step>,
) {
  var deck = Deck(seed, to_ranges(domain.ranges), to_ranges(domain.holes)), model = Model {}
  _ = model.add(domain)
  for step in steps {
    take_step(edit deck, edit model, step)
    expect deck.remaining() == model.available.size
    expect deck.size() == model.available.size + model.dealt.size
    for value in -7..=7 {
      expect deck.status(value) == model.status(value)
      expect deck.is_excluded(value) == model.excluded.has(value)
    }
  }
}
