// The loop of cloth. Every length in this program is in millimeters.

pub const section_count = 12

// A section that has shrunk this far is solid felt, and shrinks no more.
pub const felted_length = 540
pub const slackest_length = 760

pub type Length = Int where felted_length <= it <= slackest_length

// A section's position in the cloth, counted from the seam.
pub type Section = Int where 0 <= it < section_count

// A position on the table, counted sunwise from the player's hands.
pub type Place = Int where 0 <= it < section_count

// How much one thump shrinks a section.
pub type Force = u8

pub type Cloth { pub readonly lengths: [Length; section_count], pub readonly passes: Size }
  // Whatever is done to a cloth, no section grows, and it moves on by one place at most.
  claim every method {
    is_nowhere_longer(self, old self) and 0 <= @passes - old @passes <= 1
  }

pub fn Cloth.new(lengths: [Length; section_count]) -> Cloth { Cloth { lengths, passes: 0 } }

pub fn Cloth.section_at(self, place: Place) -> Section {
  // The first section starts in the player's hands, and every section has moved once for each pass.
  claim (result + place) % 12 == @passes % 12

  (@passes - place).floor_mod(section_count)
}

pub fn Cloth.length_at(self, place: Place) -> Length { @lengths[@section_at(place)] }

pub fn Cloth.total(self) -> Int { @lengths.sum() }

pub fn Cloth.pass(edit self) {
  claim @passes == old @passes + 1
  claim @lengths == old @lengths

  // Whatever lay at each place now lies at the next one.
  claim every place in 0..section_count {
    @section_at((place + 1) % section_count) == (old self).section_at(place)
  }

  @passes += 1
}

pub fn Cloth.strike(edit self, place: Place, force: Force) {
  claim @passes == old @passes
  claim @length_at(place) == max(felted_length, old @length_at(place) - force)
  claim 0 <= old @total() - @total() <= force
  claim every other in 0..section_count {
    other == @section_at(place) or @lengths[other] == (old @lengths)[other]
  }

  section = @section_at(place)
  @lengths[section] = max(felted_length, @lengths[section] - force)
}

pub spec fn is_nowhere_longer(after: Cloth, before: Cloth) -> Bool {
  every section in 0..section_count { after.lengths[section] <= before.lengths[section] }
}

// However far a cloth has traveled, each section is followed by the one that was woven after it.
pub proof fn sections_keep_their_order(cloth: Cloth, place: Place) {
  claim cloth.section_at(place)
    == (cloth.section_at((place + 1) % section_count) + 1) % section_count
}
