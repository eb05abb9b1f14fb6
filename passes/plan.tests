import ../assembly
import ../counts { Count }
import ../tests/profiles

const first_call = SiteId { caller: 0, number: 0 }
const second_call = SiteId { caller: 0, number: 1 }
const inner_call = SiteId { caller: 1, number: 0 }

// The host calls middle 10 times, and main calls it 30 and 60 times.
fn sample() -> Plan {
  module = assembly.parse(`
    fn main(1) {
      r1 = call middle(r0)
      r1 = call middle(7)
      ret r1
    }
    fn middle(1, 3) {
      r1 = call leaf(r0)
      ret r1
    }
    fn leaf(1, 5) {
      r1 = mul r0, r0
      ret r1
    }
    `)

  profile = profiles.of([[1, 30, 60], [10, 200], [0]])
  Plan.new(module, Survey.new(module), profile, bytecode.max_registers)
}

fn Plan.counts_in(self, caller: u32) -> List<Count> {
  all = @sites.own_in(caller) + @sites.copied_in(caller)
  all.filter(site => site.inner is none).map(site => site.count)
}

fn Plan.growth_of(self, id: SiteId) -> Int { @shapes[@sites.get_kept(id).shape].growth }

test "a copy takes its share of the counts from the original" {
  var plan = sample()
  plan.inline_call(first_call)
  expect plan.counts_in(0) == [60, 60] and plan.counts_in(1) == [140]
  plan.inline_call(second_call)
  expect plan.counts_in(0) == [60, 120] and plan.counts_in(1) == [20]
}

test "calls to a function cost more once it has grown" {
  var plan = sample()
  expect plan.growth_of(first_call) == 6 and plan.growth_of(second_call) == 12
  expect plan.growth_of(inner_call) == 3
  plan.inline_call(inner_call)
  expect plan.growth_of(first_call) == 9 and plan.growth_of(second_call) == 15
}

test "copies share registers unless they're nested" {
  var plan = sample()
  plan.inline_call(first_call)
  plan.inline_call(second_call)
  expect plan.outlines[0].registers == 2 + 3
  plan.inline_call(SiteId { caller: 0, number: 2 })
  expect plan.outlines[0].registers == 2 + 3 + 5
}
