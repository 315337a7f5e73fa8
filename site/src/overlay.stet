// Which dialog is open. The page draws it, so it stays open if the button that opened it goes.
import ./rules/plan { RegionId }

pub type Overlay = hold(RegionId)

pub var current: Overlay? = none

pub fn open(take wanted: Overlay) { @current = wanted }

pub fn close() { @current = none }
