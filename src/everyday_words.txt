a about after again all almost also always am an and another any anything are around as at away
back be because been before being best better between both but by came can cannot cant come could
couldnt day did didnt do does doesnt done dont down each else enough even ever every far few first
for found from get gets give go goes going gone good got had has have having he her here hers him
his how i id if ill im in into is isnt it its ive just know last least less let like little long
made make many may me might more most much must my myself never new next no nobody nor not nothing
now of off often old on once one only or other our out over own put quite rather really said same
say says see she should since so some something still such take than that thats the their them
then there these they thing things think this those though thought three through time to told too
took two under until up upon us very want was wasnt way we well went were what when where whether
which while who whose why will with without wont would wouldnt yes yet you your youre
