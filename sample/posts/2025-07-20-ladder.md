---
title: The wrong ladder
date: 2025-07-20
tags: [house]
---
I set out to clear one gutter, and by evening we needed a roofer. There is no such thing as a small job in an old house.

He says the slates are the best he has seen, and that he would like to see them back on the roof.

Thanks for reading, and mind the gate on your way out.

Love, Maggie
