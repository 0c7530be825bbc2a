// How much of Hare's work has been done.
import ./savanna { Giant }

// Each giant can only reach the thorns on its own side of the field.
pub type Work { is_side_clear: [Bool; 2] = [false, false], pub is_stump_out: Bool = false }

pub fn Work.new() -> Work { Work {} }

pub fn Work.is_cleared_by(self, giant: Giant) -> Bool { @is_side_clear[Int(giant)] }

pub fn Work.clear_side(edit self, giant: Giant) { @is_side_clear[Int(giant)] = true }

pub fn Work.is_all_done(self) -> Bool {
  @is_stump_out and Giant.all.all(giant => @is_cleared_by(giant))
}
