---
title: Hedgerow jelly
date: 2020-11-01
tags: [kitchen, garden]
---
This has been a good year for the hedge. Sloes have very little pectin, so I put in a quince and the last of the medlars to help them set.

The muslin is now purple for good, and so is the kitchen table. There are nine jars in the pantry.

Thanks for reading, and mind the gate on your way out.

Love, Maggie
