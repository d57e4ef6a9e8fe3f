# Things I was taught

I have been thinking about what gets handed down, and how little of it is ever written out.

I may never have told you this. My grandmother kept her bees behind the chapel at Llanfair; and on the morning my grandfather died, she walked up (in her slippers!) and knocked on each hive with the door key. Nobody thought it odd.

She taught me jelly too: quince for the pectin, medlars for the colour. Hang the pulp in muslin overnight, and on no account squeeze the bag.

And she showed me how to take a swarm with nothing but a skep and a feather, though I have never had her nerve.

She would not have believed, as I did, that the river stops at the second gate. One morning there it was in our kitchen, with the cat up on the dresser looking as though I had arranged the whole thing.

Thanks for reading, and mind the gate on your way out.

Love, Maggie
