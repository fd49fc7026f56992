post: examples/roast.md
story: First, heat a pot...
through: Now brown...
title: Our Sunday best
step: "Off to the table with it."
