---
title: The door key
date: 2023-09-10
tags: [family]
---
We cleared my mother's house last week, and in a drawer I found the old iron key.

On the morning my grandfather died, she walked up in her slippers and knocked on each hive with the door key. That was my grandmother all over. It hangs by the dresser now.

Thanks for reading, and mind the gate on your way out.

Love, Maggie
