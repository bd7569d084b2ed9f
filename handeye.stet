// Solves a camera's mounting rotation and offset on a robot flange from paired motions.

pub module

import ./src/motion

pub type Station = motion.Station
pub type MotionPair = motion.MotionPair
