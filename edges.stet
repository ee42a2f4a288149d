// Finds where a function's answer changes, and compares those places with its documentation.

pub module

import ./space

pub type Domain = space.Domain

pub type Input = space.Input
pub type Point = space.Point
pub type BadInput = space.BadInput
