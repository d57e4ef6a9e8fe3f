---
title: Snowed in
date: 2024-01-21
tags: [weather]
---
Nobody has been up the lane for four days. We have flour, candles and a jigsaw with no sky in it.

I thought I would read. So far I have mostly looked out of the window, which is very good this year.

Thanks for reading, and mind the gate on your way out.

Love, Maggie
