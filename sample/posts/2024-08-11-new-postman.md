---
title: The new postman
date: 2024-08-11
tags: [bees, house]
---
We have a new postman, and I thought it only fair to warn him.

The last postman refused the lane for a week, and who could blame him, when a swarm moved into our post box. It needed the smoker, my skep, a feather and most of a morning. The queen turned up on the gas bill.

Thanks for reading, and mind the gate on your way out.

Love, Maggie
