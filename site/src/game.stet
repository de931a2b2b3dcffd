// The night that's being played.
import ./rules/night { Night }

pub var tonight = Night.first()

pub fn tick() { @tonight.step() }
