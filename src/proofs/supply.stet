// Lemmas about the distance that a supply gains.
part of supply

pub proof fn Supply.gains_add_up(self, from: Int, middle: Int, to: Int) {
  require from <= middle <= to
  claim @gain_between(from, to) == @gain_between(from, middle) + @gain_between(middle, to)
}

pub proof fn Supply.gains_nothing(self, from: Int, to: Int) {
  require every second in from..to { not is_supplied(@stretches, second) }
  claim @gain_between(from, to) == 0
  decreases max(to - from, 0)

  if from < to { @gains_nothing(from, to - 1) }
}

// Up to the time `to`, no more is taken from a link than its counter has gone by then. It's all
// taken if that source supplies each of those seconds.
proof fn Supply.takes_from_link(self, source: Int, index: Int, to: Int) {
  require 0 <= source < @sources.size and 0 <= index < @sources[source].series.links.size

  spec link = @sources[source].series.links[index]

  require advance(link) >= 0 and link.span.from <= to <= link.span.to

  claim 0 <= @taken_from(source, link.span.from, to) <= progress(link, to)
  claim if (every second in link.span.from..to { @is_supplier(source, second) }) {
    @gain_between(link.span.from, to) == progress(link, to)
  }

  decreases to - link.span.from

  if link.span.from < to { @takes_from_link(source, index, to - 1) }
}

// No more is taken from an unbroken run of a source's links than they add up to.
proof fn Supply.takes_from_run(self, source: Int, from: Int, to: Int) {
  require 0 <= source < @sources.size

  spec links = @sources[source].series.links

  require 0 <= from < to <= links.size and every link in links { advance(link) >= 0 }
  require every i in from + 1..to { links[i - 1].span.to == links[i].span.from }

  claim @taken_from(source, links[from].span.from, links[to - 1].span.to)
    <= links[from..to].sum(link => advance(link))

  decreases to

  last = links[to - 1]
  @takes_from_link(source, to - 1, last.span.to)
  if from < to - 1 {
    @takes_from_run(source, from, to - 1)
    @takings_add_up(source, links[from].span.from, last.span.from, last.span.to)
  }
}

proof fn Supply.takings_add_up(self, source: Int, from: Int, middle: Int, to: Int) {
  require from <= middle <= to
  claim @taken_from(source, from, to)
    == @taken_from(source, from, middle) + @taken_from(source, middle, to)
}

pub proof fn Supply.carries_counter(self, source: Int, steps: [Link]) {
  require 0 <= source < @sources.size
    and odometer.is_counter_for(@sources[source].series.links, steps)
  claim @follows_fixes(source, steps)

  counter = @sources[source].series.links
  prove every i, step in steps {
    0 <= @taken_from(source, step.span.from, step.span.to) <= advance(counter[i])
      and if (every second in step.span.from..step.span.to { @is_supplier(source, second) }) {
        @gain_between(step.span.from, step.span.to) == advance(counter[i])
      }
  } by {
    @takes_from_link(source, i, step.span.to)
  }

  prove every to in 0..=steps.size {
    every from in 0..to {
      if odometer.stands_still(steps, from, to) {
        @taken_from(source, steps[from].span.from, steps[to - 1].span.to) < 10_000
      }
    }
  } by {
    @takes_from_run(source, from, to)
  }
}
