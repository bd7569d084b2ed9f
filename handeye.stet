// Solves a camera's mounting rotation and offset on a robot flange from paired motions.

pub module

import ./src/motion
import ./src/screening

pub type Station = motion.Station
pub type MotionPair = motion.MotionPair
pub type Reason = screening.Reason
pub type Rejection = screening.Rejection
