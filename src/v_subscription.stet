// What a `V` box asks for, and so which notes each voice can play.
import ./jam { Note }
import ./music { Part, Pitch }
import ./pitch_range { PitchRange }

pub const max_voices = 16

pub table VJob | is_lead: Bool {
  melody       | true
  bass         | true
  harmony      | false
  arpeggio     | false
}

pub data VRole {
  job: VJob,
  parts: u16,  // Bit n is set if the voice plays part n.
  range: PitchRange,
}

spec fn VRole.has_part(self, part: Part) -> Bool { has_bit(@parts, part) }

spec fn has_bit(parts: u16, part: Part) -> Bool { (parts & (u16(1) << part)) != 0 }

// How many semitones a pitch has to move to be in the voice's range, or none if it can't be.
fn VRole.distance(self, pitch: Pitch) -> Int? { (Int(try @range.fold(pitch)) - pitch).abs() }

// Whether the voice leaves this pitch to any other that's a better fit.
fn VRole.gives_way(self, pitch: Pitch) -> Bool {
  match @job {
    :melody => pitch < @range.low
    :bass => pitch > @range.high
    :harmony | :arpeggio => false
  }
}

pub data VSubscription {
  roles: List<VRole>,  // one for each voice, by number
  // how long each note of an arpeggio lasts, if a voice has that job
  arpeggio_step: Duration? = none,
} where is_valid(roles, arpeggio_step)

pub fn is_valid(roles: [VRole], arpeggio_step: Duration?) -> Bool {
  // This decides which frames are accepted, so it's checked against the protocol's own words.
  claim result
    == (1 <= roles.size <= 16
      and (arpeggio_step is none) == roles.all(role => role.job != :arpeggio)
      and roles.count(role => role.job == :arpeggio) <= 1)

  1 <= roles.size <= max_voices
    and roles.count(role => role.job == :arpeggio) == if arpeggio_step is none { 0 } else { 1 }
}

// The pitch at which a voice with this role plays a note, by the rule in README.md.
pub spec fn VSubscription.place(self, role: VRole, part: Part, pitch: Pitch) -> Pitch? {
  if not role.has_part(part) { return none }
  placed = try role.range.fold(pitch)
  is_outside = (role.job == :melody and pitch < role.range.low)
    or (role.job == :bass and pitch > role.range.high)
  has_better_fit = any other in @roles {
    other.has_part(part)
      and other.range.fold(pitch) is some(nearer)
      and (Int(nearer) - pitch).abs() < (Int(placed) - pitch).abs()
  }

  if is_outside and has_better_fit { none } else { placed }
}

// The parts on which a voice with this role can play a pitch.
fn VSubscription.parts_for(self, role: VRole, pitch: Pitch) -> u16 {
  claim every part: Part {
    has_bit(result, part) == (@place(role, part, pitch) is not none)
  }

  distance = role.distance(pitch) else return 0
  if not role.gives_way(pitch) { return role.parts }
  var parts = role.parts
  for at, other in @roles {
    invariant every part: Part {
      has_bit(parts, part)
        == (role.has_part(part) and every done in @roles[..at] {
          not (done.has_part(part) and done.distance(pitch) is some(less) and less < distance)
        })
    }

    if other.distance(pitch) is some(less) and less < distance { parts &= ~other.parts }
  }

  parts
}

// What one voice can play. That depends on all the others, so it's worked out once for each pitch.
pub type VVoice { pub readonly job: VJob, parts: [u16; 128], landings: [Pitch?; 128] }

// Whether the voice has the role's job, and plays each note where the role does.
pub spec fn VSubscription.describes(self, role: VRole, voice: VVoice) -> Bool {
  voice.job == role.job and every part: Part {
    every pitch: Pitch { voice.place(part, pitch) == @place(role, part, pitch) }
  }
}

pub fn VSubscription.voices(self) -> List<VVoice> {
  claim result.size == @roles.size and every at, role in @roles { @describes(role, result[at]) }

  @roles.map(role => @voice(role))
}

fn VSubscription.voice(self, role: VRole) -> VVoice {
  claim @describes(role, result)

  var voice = VVoice { job: role.job, parts: [0; 128], landings: [none; 128] }
  for pitch in 0..128 {
    voice.parts[pitch] = @parts_for(role, Pitch(pitch))
    voice.landings[pitch] = role.range.fold(Pitch(pitch))
  }

  voice
}

// Returns the pitch at which the voice plays a note, or none if it can't play it.
pub fn VVoice.place(self, part: Part, pitch: Pitch) -> Pitch? {
  if ((@parts[pitch] >> part) & 1) == 1 { @landings[pitch] } else { none }
}

pub fn VVoice.can_play(self, note: Note) -> Bool { @place(note.part, note.pitch) is not none }

// Whether the note is heard on this voice while it sounds that pitch.
pub fn VVoice.carries(self, note: Note, sounding: Pitch?) -> Bool {
  sounding is not none and @place(note.part, note.pitch) == sounding
}

// No note is lost because voices give way to each other.
pub proof fn some_voice_plays(wanted: VSubscription, role: VRole, part: Part, pitch: Pitch) {
  require wanted.roles.has(role) and role.has_part(part) and role.range.fold(pitch) is not none
  claim any player in wanted.roles { wanted.place(player, part, pitch) is not none }
  decreases role.distance(pitch) else 0

  if wanted.roles.first_where(
    other => other.has_part(part)
      and other.distance(pitch) is some(less)
      and less < (role.distance(pitch) else 0)
  ) is some(better) {
    some_voice_plays(wanted, better, part, pitch)
  }
}
