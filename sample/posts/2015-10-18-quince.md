---
title: What to do with a quince
date: 2015-10-18
tags: [kitchen]
---
A neighbour left a bag of quince on the wall, with a few medlars at the bottom. I had no idea what to do with either.

You boil them until the kitchen smells of roses, hang the pulp in muslin overnight, and on no account squeeze the bag. The pectin does the rest. I was still up at three, and I squeezed it.

Thanks for reading, and mind the gate on your way out.

Love, Maggie
