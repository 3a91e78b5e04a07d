// What a box that describes each of its voices asks for, and so which notes each voice can play.
import ./jam { Note }
import ./music { Part, Pitch }
import ./subscription { PitchRange }

pub const max_voices = 16

pub table Job | is_lead: Bool {
  melody      | true
  bass        | true
  harmony     | false
  arpeggio    | false
}

pub data Role {
  job: Job,
  parts: u16,  // Bit n is set if the voice plays part n.
  range: PitchRange,
}

// How many semitones a pitch has to move to be in the voice's range, or none if it can't be.
fn Role.distance(self, pitch: Pitch) -> Int? { (Int(try @range.fold(pitch)) - pitch).abs() }

// Whether the voice leaves this pitch to any other that's a better fit.
fn Role.gives_way(self, pitch: Pitch) -> Bool {
  match @job {
    :melody => pitch < @range.low
    :bass => pitch > @range.high
    :harmony | :arpeggio => false
  }
}

pub data Lineup {
  roles: List<Role>,  // one for each voice, by number
  // how long each note of an arpeggio lasts, if a voice has that job
  arpeggio_step: Duration? = none,
} where is_valid(roles, arpeggio_step)

pub fn is_valid(roles: [Role], arpeggio_step: Duration?) -> Bool {
  1 <= roles.size <= max_voices
    and roles.count(role => role.job == :arpeggio) == if arpeggio_step is none { 0 } else { 1 }
}

// The parts on which a voice with this role can play a pitch.
fn Lineup.parts_for(self, role: Role, pitch: Pitch) -> u16 {
  distance = role.distance(pitch) else return 0
  if not role.gives_way(pitch) { return role.parts }
  var parts = role.parts
  for other in @roles {
    if other.distance(pitch) is some(less) and less < distance { parts &= ~other.parts }
  }

  parts
}

// What one voice can play. That depends on all the others, so it's worked out once for each pitch.
pub type Voice { pub readonly job: Job, parts: [u16; 128], landings: [Pitch?; 128] }

pub fn Lineup.voices(self) -> List<Voice> { @roles.map(role => @voice(role)) }

fn Lineup.voice(self, role: Role) -> Voice {
  var voice = Voice { job: role.job, parts: [0; 128], landings: [none; 128] }
  for pitch in 0..128 {
    voice.parts[pitch] = @parts_for(role, Pitch(pitch))
    voice.landings[pitch] = role.range.fold(Pitch(pitch))
  }

  voice
}

// Returns the pitch at which the voice plays a note, or none if it can't play it.
pub fn Voice.place(self, part: Part, pitch: Pitch) -> Pitch? {
  if ((@parts[pitch] >> part) & 1) == 1 { @landings[pitch] } else { none }
}

pub fn Voice.can_play(self, note: Note) -> Bool { @place(note.part, note.pitch) is not none }

// Whether the note is heard on this voice while it sounds that pitch.
pub fn Voice.carries(self, note: Note, sounding: Pitch?) -> Bool {
  sounding is not none and @place(note.part, note.pitch) == sounding
}
