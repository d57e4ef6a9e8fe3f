---
title: Sandbags
date: 2021-12-12
tags: [weather, house]
---
The council has sent us sandbags, five years late. New readers may not know about the flood.

At three in the morning it was in the kitchen -- and the cat was on top of the dresser, looking at me as if *I* had arranged it! I have not trusted that river since.

Thanks for reading, and mind the gate on your way out.

Love, Maggie
