---
title: In praise of weeds
date: 2022-05-15
tags: [garden]
---
I have given up on the bottom bed, and it has never looked better. The dandelions are full of bees.

As I always say: a garden is a list of things you meant to do, written in mud. This spring I have lost the list.

Thanks for reading, and mind the gate on your way out.

Love, Maggie
