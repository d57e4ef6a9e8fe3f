---
title: A swarm in the post box
date: 2019-08-04
tags: [bees]
---
The postman would not come up the lane this week, and I could hardly blame him. A swarm had moved into the post box.

I went down with the smoker, a skep and a goose feather. It took all morning to find the queen, who was sitting on the gas bill.

Thanks for reading, and mind the gate on your way out.

Love, Maggie
