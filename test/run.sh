#!/bin/sh
# Plays whole games with the built program, $PROGRAM, in an empty folder.
set -e

# A win on planet 1, with a line for each season.
"$PROGRAM" --seed 1 > won <<'END'
pack axe, pack spade, pack hammer, pack 2 saws, pack settler, pack 4 food, land
fell, quarry 2, stone hammer, stone axe, end
wooden spade, cut reeds 4, end
saw planks 2, reed bellows, plough, saw bricks, end
chop, saw planks 2, quarry, saw bricks, end
furnace, plough 2, cut peat 2, sluice sand, end
till 2, quarry 2, fell, smelt iron, end
plough, saw bricks 2, wooden spade, sluice sand, cut peat, end
cut peat, smelt iron, saw planks, reed bellows, forge
END
grep -q '^VICTORY in season 8, with 6 settlers' won

# The only saw goes on soapstone, before there are any planks for bellows.
"$PROGRAM" --seed 1 > lost <<'END'
pack axe, pack spade, pack saw, pack 9 food, land
quarry 4, end
quarry 4, end
saw bricks 4, end
advise, saw bricks 4
saw bricks
end
end
END
grep -q "^If the ship's saw (4 left) broke now" lost
grep -q "^Now the adviser sees no way to make a new forge." lost
grep -q "saw BREAKS!" lost
grep -q '^DEFEAT after 4 seasons. No new forge' lost

# Bad bytes, a line of a megabyte, a huge count and a long session do no harm.
{
  printf '\377\376\n'
  head -c 1000000 /dev/zero | tr '\0' a
  printf '\npack 9223372036854775807 saws\nhelp, recipes, suggest, land\n'
  yes 'chop, advise, undo' | head -n 500
  echo 'till 9223372036854775807'
} | "$PROGRAM" --seed 1 > odd
[ "$(grep -c '^Nobody knows what that means' odd)" = 2 ]
[ "$(tail -n 1 odd)" = '[Year 1, spring: 0 workers free]' ]

# On the hardest planet, a schedule wins when it's typed back just as it was printed, or followed.
echo 'suggest, schedule victory' | timeout 2 "$PROGRAM" --seed 603 > shown
seasons=$(grep -c '^Year' shown)
{
  echo 'suggest, land'
  sed -e '1,/^victory:/d' -e '$d' -e 's/^Year [^:]*://' shown
} | "$PROGRAM" --seed 603 > typed
grep -q "^VICTORY in season $seasons," typed
echo 'suggest, schedule victory, land, follow 20' | timeout 2 "$PROGRAM" --seed 603 > followed
[ "$(tail -n 1 followed)" = "The adviser gave orders in $seasons of $seasons seasons." ]

# Here the bricks and bellows for a furnace and a forge take all of one saw, and leave none for the
# roofs. She searches as hard as she can, and still gives up in time.
echo 'pack axe, pack spade, pack hammer, pack saw, schedule victory' |
  timeout 2 "$PROGRAM" --seed 14 > missed
grep -q '^The adviser finds no safe schedule for that.' missed

# Her first choice for this forge would leave a famine. She finds another in time, and then has a
# schedule that sees the winter out.
timeout 2 "$PROGRAM" --seed 7 > wintered <<'END'
suggest, land
schedule fuel, follow 9
schedule stone hammer, follow 9
schedule forge, follow 9
schedule food, follow 9
END
grep -q -e '^== Year 4, spring: 8 settlers' -e '^VICTORY' wintered

# A huge order melts both of the ship's axes, and stops there.
"$PROGRAM" --seed 6 > melted <<'END'
pack 2 axes, pack spade, pack hammer, pack saw, pack 2 bricks, pack 3 planks, pack 2 fuel, land
water bellows, furnace, melt axe 9223372036854775807
look
END
[ "$(grep -c "The ship's axe is melted down.$" melted)" = 2 ]
grep -q '^Stores: 2 fuel, 2 iron$' melted

# Everything fits an 80-column terminal.
[ -z "$(awk 'length > 80' won lost odd shown followed melted)" ]
