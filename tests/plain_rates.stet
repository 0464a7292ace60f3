// The plain way to find how often each module changes. Like plain.stet, it's slow and obvious, and
// must share no code with the real one.

import vidsynth { Delay, Input, Module, Patch, Rate, Setting }

// The rates of each module's red, green and blue.
pub type PlainRates { by_name: Map<Text, [Rate; 3]> = Map() }

// Everything starts as per frame, and speeds up only when an input makes it.
pub fn PlainRates.new(patch: Patch) -> PlainRates {
  var rates = PlainRates {}
  loop {
    var next = PlainRates {}
    for name, module in patch.modules { next.by_name[name] = rates.work_out(module) }
    if next.by_name == rates.by_name { return rates }
    rates = next
  }
}

pub fn PlainRates.rate(self, name: Str) -> Rate { fastest(@read(:wire(name))) }

pub fn PlainRates.has_slower_channel(self, before: PlainRates, name: Str) -> Bool {
  (now, then) = (@read(:wire(name)), before.read(:wire(name)))
  [0, 1, 2].any(c => fastest([now[c], then[c]]) != now[c])
}

// Whether any of a module's settings has a control that changes within a frame.
pub fn PlainRates.is_too_fast(self, module: Module) -> Bool {
  if module is :delay(Delay { frames: :swept(length, _, _), .. })
      and fastest(@read(length)) != :frame {
    return true
  }

  settings: List<Setting> = match module {
    :oscillator(wave) => [wave.across, wave.down, wave.rings, wave.arms, wave.speed]
    :delay(delay) => [delay.zoom, delay.turn, delay.right, delay.down]
    else => []
  }

  settings.any(setting => setting is :swept(control, _, _) and fastest(@read(control)) != :frame)
}

fn PlainRates.read(self, input: Input) -> [Rate; 3] {
  if input is :wire(name) and @by_name.get(name) is some(rates) { rates } else { [:frame; 3] }
}

fn PlainRates.work_out(self, module: Module) -> [Rate; 3] {
  match module {
    :knob(_) => [:frame; 3]
    :ramp(:down) => [:line; 3]
    :ramp(_) => [:pixel; 3]
    :oscillator(wave) => {
      is_level = [wave.across, wave.rings, wave.arms].all(setting => is_always(setting, 0.0))
      own: Rate = if not is_level {
        :pixel
      } else if is_always(wave.down, 0.0) {
        :frame
      } else {
        :line
      }

      by_channel([[own; 3], @read(wave.phase)])
    }
    :delay(delay) => if is_still(delay) { @read(delay.picture) } else { [:pixel; 3] }
    :pass(a) => @read(a)
    :combine(_, a, b) => by_channel([@read(a), @read(b)])
    :mix(a, b, c) => by_channel([@read(a), @read(b), @read(c)])
    :key(a, b, c) => [fastest(by_channel([@read(a), @read(b), @read(c)])); 3]
    :rgb(r, g, b) => [@read(r)[0], @read(g)[1], @read(b)[2]]
    :channel(channel, a) => [@read(a)[Int(channel)]; 3]
  }
}

fn is_still(delay: Delay) -> Bool {
  is_always(delay.zoom, 1.0)
    and [delay.turn, delay.right, delay.down].all(setting => is_always(setting, 0.0))
}

// To the nearest 65,536th.
fn is_always(setting: Setting, value: F64) -> Bool {
  ends = match setting {
    :fixed(only) => [only, only]
    :swept(_, low, high) => [low, high]
  }

  ends.all(end => (end * 65_536.0).round() == value * 65_536.0)
}

fn by_channel(inputs: [[Rate; 3]]) -> [Rate; 3] {
  [fastest_in(inputs, 0), fastest_in(inputs, 1), fastest_in(inputs, 2)]
}

fn fastest_in(inputs: [[Rate; 3]], c: Int) -> Rate { fastest(inputs.map(rates => rates[c])) }

fn fastest(rates: [Rate]) -> Rate {
  if rates.has(:pixel) { :pixel } else if rates.has(:line) { :line } else { :frame }
}
