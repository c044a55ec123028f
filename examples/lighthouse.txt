Exploration finished after 12 combinations of scene and flags.

Endings found:
  "The ships come home" in lamp_room (line 44)
    start: choose "Search the wreck" (line 9)
    wreck: jumps to start
    start: choose "Climb to the door" (line 10)
    door: choose "Unlock the door" (line 23)
    stairs: choose "Carry the oil up" (line 29)
    lamp_room: the end
  "A long night" in dawn (line 50)
    start: choose "Search the wreck" (line 9)
    wreck: jumps to start
    start: choose "Climb to the door" (line 10)
    door: choose "Unlock the door" (line 23)
    stairs: choose "Go up" (line 28)
    lamp_room: choose "Wait for dawn" (line 45)
    dawn: the end

Dead ends:
  cellar (line 33)
    start: choose "Search the wreck" (line 9)
    wreck: jumps to start
    start: choose "Climb to the door" (line 10)
    door: choose "Unlock the door" (line 23)
    stairs: choose "Go down" (line 30)
    cellar: no way on, arriving with has_key, has_lantern

Endless loops:
  marsh (line 54)
    start: choose "Wade into the marsh" (line 11)
    marsh: goes round forever from here, arriving with no flags

Unreachable scenes:
  smugglers_cave (line 38)

Choices that can never be offered:
  "Follow the tunnel" in cellar (line 35)

Endings that can never be reached:
  "A smuggler's life" in smugglers_cave (line 39)

Missing scenes:
  balcony (line 46) is named but never written

Flag changes that can never be made:
  has_oil in dawn (line 51)

Flags that look misspelled:
  has_lantern (line 17) is set but never tested, and looks like has_lantren
  has_lantren (line 34) is tested but never set, and looks like has_lantern

9 problems found.
