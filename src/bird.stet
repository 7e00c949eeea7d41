// One bird's fixes, and its journey once that has been asked for.
//
// A late fix can change any part of a journey, so it's always worked out from all of the fixes.
// That waits for the next question, so a run of uploads pays for it only once.

import ./fix { Fix, in_order, with_positions }
import ./journey { Journey }
import ./jumps { is_flyable }
import ./settings { Settings }

pub type Bird {
  pub readonly settings: Settings,
  // A tag may send its whole log every time, so each fix is kept just once.
  pub readonly uploaded: Set<Fix> = Set(),
  cached: Journey? = none,
}
  claim every fix in @uploaded { fix.is_valid() }
  // **Never stale.**
  claim if @cached is some(journey) { is_journey_of(journey, @uploaded.keys(), @settings) }

pub fn journey_of(uploaded: [Fix], settings: Settings) -> Journey {
  proved require every fix in uploaded { fix.is_valid() }
  claim result.settings == settings
  claim every point in result.points { uploaded.has(point.fix) }
  claim result.sets_aside_the_rest(uploaded)
  claim if is_flyable(with_positions(in_order(uploaded)), settings.max_speed_mps) {
    every fix in result.set_aside { not fix.has_position() }
  }

  Journey(in_order(uploaded), settings)
}

// A proof can only use the claims of `journey_of` where it knows that the call returns.
pub spec fn is_journey_of(journey: Journey, uploaded: [Fix], settings: Settings) -> Bool {
  uploaded.all(fix => fix.is_valid())
    and journey_of(uploaded, settings) returns _
    and identical(journey, journey_of(uploaded, settings))
}

pub fn Bird.new(settings: Settings) -> Bird { Bird { settings } }

pub fn Bird.add(edit self, fixes: [Fix]) {
  proved require every fix in fixes { fix.is_valid() }
  claim every fix: Fix {
    @uploaded.has(fix) == ((old @uploaded).has(fix) or fixes.has(fix))
  }

  claim @settings == old @settings
  claim if fixes.all(fix => (old @uploaded).has(fix)) { identical(self, old self) }

  if fixes.all(fix => @uploaded.has(fix)) { return }
  @uploaded.extend(fixes)
  @cached = none
}

pub fn Bird.is_fresh(self) -> Bool { @cached is not none }

pub fn Bird.refresh(edit self) {
  claim @is_fresh() and identical(@uploaded, old @uploaded) and @settings == old @settings

  if not @is_fresh() { @cached = journey_of(@uploaded.keys(), @settings) }
}

pub fn Bird.journey(self) -> read Journey {
  proved require @is_fresh()
  claim is_journey_of(result, @uploaded.keys(), @settings)

  @cached else panic("a fresh bird has a journey")
}
