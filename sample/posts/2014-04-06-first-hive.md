---
title: The first hive
date: 2014-04-06
tags: [bees, family]
---
The bees came on a Tuesday, in a box that hummed all the way home. I had read three books and was still not ready for the noise.

I should have been. My grandmother kept her bees behind the chapel at Llanfair, and I spent every summer there until I was twelve. I remember the smoker more than the honey.

Thanks for reading, and mind the gate on your way out.

Love, Maggie
