---
title: The seed tin
date: 2018-03-25
tags: [garden]
---
Every spring I open the seed tin and find the same packet of parsnips. A garden is a list of things you meant to do, written in mud.

This year I have sown the broad beans early, and the mice have been very grateful. I will try again when the ground is dry.

Thanks for reading, and mind the gate on your way out.

Love, Maggie
