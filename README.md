# Class Pet Care Calendar

Turns a hamster's care needs and the school calendar into job charts for the children, and letters
for the families who take it home.
