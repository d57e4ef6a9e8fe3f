---
title: The night the river came in
date: 2016-02-14
tags: [weather, house]
---
We had been told that the river never came past the second gate. At three in the morning it was in the kitchen, and the cat was on top of the dresser, looking at me as if I had arranged it.

It took until summer for the walls to dry. We still have the mark on the pantry door.

Thanks for reading, and mind the gate on your way out.

Love, Maggie
