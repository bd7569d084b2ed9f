# handeye

Solves a camera's mounting rotation and offset on a robot flange from paired motions.
