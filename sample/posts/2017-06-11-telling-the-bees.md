---
title: Telling the bees
date: 2017-06-11
tags: [bees, family]
---
There is an old custom that the bees must be told of every birth and death in the house, or they will leave.

My grandmother kept her bees behind the chapel at Llanfair, and on the morning my grandfather died she walked up in her slippers and knocked on each hive with the door key. She told them before she told the minister.

I had thought of it as superstition until this week, when I did the same for the cat.

Thanks for reading, and mind the gate on your way out.

Love, Maggie
