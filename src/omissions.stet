// Leaves out what reads like part of a recipe, but is in the wrong place to be one.
