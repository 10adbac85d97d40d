light | THE LIGHT STONE FALLS | save LIGHT | lose STONE | THE STONE LIGHT FALLS | 1 of 1
light | THE LIGHT FALLS FAST COLD | save LIGHT FAST | lose COLD | THE COLD LIGHT FALLS FAST | 1 of 2
light | THE LIGHT FALLS FAST GOLD STARS | save LIGHT | lose FAST GOLD | GOLD STARS LIGHT THE FAST FALLS | 1 of 12
light | STARS LIGHT THE FALLS NEAR DARK | save LIGHT NEAR | lose DARK | THE LIGHT FALLS NEAR DARK STARS | 1 of 15
giant | THE CALM OLD GIANT WAVES | save GIANT CALM | lose OLD | THE OLD GIANT WAVES CALM | 1 of 6
giant | THE GIANT WAVES CALM COLD SHIPS | save GIANT CALM | lose COLD | THE COLD GIANT WAVES CALM SHIPS | 1 of 4
giant | THE GIANT WAVES CALM SHIPS PAST | save GIANT | lose CALM | THE CALM GIANT WAVES PAST SHIPS | 1 of 9
giant | THE GIANT WAVES PAST SHIPS SALT BRAVE | save GIANT BRAVE | lose SALT PAST | THE PAST SALT GIANT WAVES BRAVE SHIPS | 1 of 10
giant | THE GIANT WAVES BRAVE SHIPS ROUND LOST | save GIANT ROUND | lose BRAVE LOST | THE BRAVE GIANT WAVES ROUND LOST SHIPS | 1 of 14
garden | THE OLD MAN BOATS EMPTY | save OLD | lose EMPTY | THE OLD MAN EMPTY BOATS | 1 of 4
garden | THE OLD MAN BOATS PAPER LOST | save OLD LOST | lose PAPER | THE OLD MAN LOST PAPER BOATS | 1 of 2
garden | THE OLD MAN LOST BOATS BLIND | save BLIND LOST | lose OLD | THE OLD BLIND MAN LOST BOATS | 1 of 2
garden | THE BLIND MAN LOST BOATS OPEN MY | save BLIND | lose OPEN LOST | THE BLIND MAN MY LOST OPEN BOATS | 1 of 36
rose | THE GOLD WILD ROSE TURNS | save ROSE GOLD | lose WILD | THE WILD ROSE TURNS GOLD | 1 of 5
rose | THE ROSE TURNS GOLD COLD IRON | save ROSE GOLD IRON | lose COLD | THE COLD ROSE TURNS IRON GOLD | 1 of 2
rose | THE ROSE TURNS IRON GOLD SECRET | save ROSE SECRET | lose GOLD IRON | THE IRON GOLD SECRET TURNS ROSE | 1 of 2
rose | THE SECRET TURNS ROSE LEFT FELT | save ROSE SECRET | lose FELT | THE FELT ROSE LEFT SECRET TURNS | 1 of 6
rose | THE ROSE LEFT SECRET TURNS DRY LEAVES | save ROSE DRY | lose SECRET LEFT | THE LEFT SECRET ROSE TURNS DRY LEAVES | 1 of 12
edition-1 | THE SAILS LIGHT NEAR GREEN | save GREEN | lose LIGHT NEAR | THE NEAR LIGHT GREEN SAILS | 1 of 1
edition-1 | THE GREEN SAILS ROSE DEEP COLD | save ROSE DEEP COLD | lose GREEN | THE GREEN ROSE SAILS COLD DEEP | 1 of 8
edition-1 | THE ROSE SAILS COLD DEEP GOLD | save ROSE DEEP GOLD | lose COLD | THE ROSE SAILS COLD GOLD DEEP | 1 of 8
edition-1 | THE ROSE SAILS GOLD DEEP STILL OPEN | save ROSE GOLD DEEP OPEN | lose STILL | THE ROSE SAILS DEEP OPEN STILL GOLD | 1 of 6
edition-1 | THE ROSE SAILS DEEP OPEN GOLD TAME | save ROSE DEEP OPEN GOLD | lose TAME | THE ROSE SAILS DEEP OPEN TAME GOLD | 1 of 6
edition-2 | THE DREAMS ROSE DRY ROUND | save DRY | lose ROSE ROUND | THE ROSE ROUND DREAMS DRY | 1 of 2
edition-2 | THE DREAMS DRY PAPER FELT BLIND | save DRY FELT BLIND | lose PAPER | THE PAPER BLIND DRY FELT DREAMS | 1 of 1
edition-2 | THE BLIND DRY FELT DREAMS FAST | save BLIND DRY FELT | lose FAST | THE FAST BLIND DRY FELT DREAMS | 1 of 1
edition-2 | THE BLIND DRY FELT DREAMS OLD SECRET | save BLIND DRY OLD | lose FELT SECRET | THE FELT SECRET OLD BLIND DRY DREAMS | 1 of 1
edition-2 | THE OLD BLIND DRY DREAMS SALT GRAVE | save OLD BLIND DRY GRAVE | lose SALT | THE OLD BLIND DRY SALT GRAVE DREAMS | 1 of 2
edition-3 | THE ROCKS OPEN FAST LOST | save LOST | lose OPEN FAST | THE OPEN FAST ROCKS LOST | 1 of 2
edition-3 | THE ROCKS LOST GREEN GRAVE FELT | save GREEN GRAVE FELT | lose LOST | THE LOST GREEN FELT GRAVE ROCKS | 1 of 4
edition-3 | THE GREEN FELT GRAVE ROCKS ROUND | save GREEN FELT GRAVE | lose ROUND | THE GREEN FELT ROUND GRAVE ROCKS | 1 of 4
edition-3 | THE GREEN FELT GRAVE ROCKS WARM DRY | save FELT GRAVE WARM | lose GREEN DRY | THE GREEN GRAVE ROCKS WARM DRY FELT | 1 of 6
edition-3 | THE GRAVE ROCKS WARM FELT STONE QUIET | save GRAVE WARM STONE | lose FELT QUIET | THE GRAVE ROCKS WARM FELT QUIET STONE | 1 of 6
edition-4 | THE FLIES STONE HOLLOW WILD | save WILD | lose STONE HOLLOW | THE STONE HOLLOW WILD FLIES | 1 of 2
edition-4 | THE WILD FLIES EMPTY OLD LEFT | save WILD OLD LEFT | lose EMPTY | THE EMPTY OLD LEFT WILD FLIES | 1 of 1
edition-4 | THE OLD LEFT WILD FLIES QUIET | save OLD WILD QUIET | lose LEFT | THE LEFT OLD QUIET WILD FLIES | 1 of 1
edition-4 | THE OLD QUIET WILD FLIES BRAVE GIANT | save OLD QUIET BRAVE GIANT | lose WILD | THE OLD BRAVE QUIET WILD GIANT FLIES | 1 of 2
edition-4 | THE OLD BRAVE QUIET GIANT FLIES BLIND | save OLD GIANT BLIND | lose BRAVE QUIET | THE QUIET BRAVE OLD BLIND GIANT FLIES | 1 of 1
edition-5 | THE FLIES OLD PAPER SILVER | save PAPER | lose OLD SILVER | THE OLD SILVER PAPER FLIES | 1 of 1
edition-5 | THE PAPER FLIES IRON SALT LEFT | save PAPER IRON SALT | lose LEFT | THE PAPER FLIES IRON LEFT SALT | 1 of 12
edition-5 | THE PAPER FLIES IRON SALT SECRET | save IRON SALT SECRET | lose PAPER | THE PAPER SECRET FLIES IRON SALT | 1 of 4
edition-5 | THE SECRET FLIES IRON SALT FREE GIANT | save SECRET IRON SALT | lose FREE GIANT | THE SECRET FLIES IRON FREE GIANT SALT | 1 of 12
edition-5 | THE SECRET FLIES IRON SALT WILD EMPTY | save SECRET SALT EMPTY | lose IRON WILD | THE SECRET FLIES EMPTY IRON WILD SALT | 1 of 6
edition-6 | THE SAILS TAME STILL DRY | save STILL DRY | lose TAME | THE TAME SAILS STILL DRY | 1 of 2
edition-6 | THE SAILS STILL DRY DEEP CALM | save STILL DRY | lose DEEP CALM | THE DEEP CALM SAILS STILL DRY | 1 of 4
edition-6 | THE SAILS STILL DRY BRAVE SALT | save DRY BRAVE SALT | lose STILL | THE STILL BRAVE DRY SALT SAILS | 1 of 2
edition-6 | THE BRAVE DRY SALT SAILS WARM BLIND | save BRAVE DRY WARM BLIND | lose SALT | THE BRAVE DRY SALT BLIND WARM SAILS | 1 of 8
edition-6 | THE BRAVE DRY BLIND WARM SAILS GLASS | save BRAVE DRY GLASS | lose BLIND WARM | THE BRAVE DRY WARM BLIND GLASS SAILS | 1 of 2
edition-7 | THE SAILS FELT SILVER WILD | save WILD | lose FELT SILVER | THE FELT SILVER WILD SAILS | 1 of 1
edition-7 | THE WILD SAILS WARM SLOW COLD | save WARM SLOW | lose WILD COLD | THE WILD COLD SAILS WARM SLOW | 1 of 4
edition-7 | THE SAILS WARM SLOW CLEAR GRAVE | save SLOW CLEAR | lose WARM GRAVE | THE WARM GRAVE SAILS SLOW CLEAR | 1 of 4
edition-7 | THE SAILS SLOW CLEAR DEEP LOST QUIET | save CLEAR LOST QUIET | lose SLOW DEEP | THE SLOW DEEP QUIET LOST CLEAR SAILS | 1 of 6
edition-7 | THE QUIET LOST CLEAR SAILS STONE SECRET | save QUIET LOST CLEAR SECRET | lose STONE | THE QUIET LOST CLEAR STONE SECRET SAILS | 1 of 4
edition-8 | THE SHIPS OLD BLIND TAME | save BLIND TAME | lose OLD | THE BLIND TAME OLD SHIPS | 1 of 3
edition-8 | THE BLIND TAME SHIPS GRAVE FAST | save TAME FAST | lose BLIND GRAVE | BLIND GRAVE SHIPS TAME THE FAST | 1 of 2
edition-8 | SHIPS TAME THE FAST IRON PAPER | save TAME IRON PAPER | lose FAST | THE FAST IRON SHIPS TAME PAPER | 1 of 4
edition-8 | THE IRON SHIPS TAME PAPER STONE SLOW | save IRON TAME STONE | lose PAPER SLOW | THE IRON SHIPS TAME PAPER SLOW STONE | 1 of 12
edition-8 | THE IRON SHIPS TAME STONE SILVER LEFT | save IRON TAME SILVER | lose STONE LEFT | THE IRON SHIPS TAME STONE LEFT SILVER | 1 of 12
edition-9 | THE BEARS FAST DEEP ROUND | save DEEP ROUND | lose FAST | FAST BEARS ROUND THE DEEP | 1 of 1
edition-9 | BEARS ROUND THE DEEP TAME SALT | save ROUND DEEP | lose TAME SALT | BEARS ROUND THE SALT TAME DEEP | 1 of 4
edition-9 | BEARS ROUND THE DEEP PAPER LEFT | save ROUND DEEP LEFT | lose PAPER | THE DEEP ROUND PAPER BEARS LEFT | 1 of 5
edition-9 | THE DEEP ROUND BEARS LEFT COLD HOLLOW | save ROUND COLD HOLLOW | lose DEEP LEFT | THE DEEP HOLLOW BEARS ROUND LEFT COLD | 1 of 5
edition-9 | THE HOLLOW BEARS ROUND COLD ROSE WILD | save ROUND COLD ROSE WILD | lose HOLLOW | THE HOLLOW WILD BEARS ROSE ROUND COLD | 1 of 2
edition-10 | THE WAVES GREEN DARK COLD | save COLD | lose GREEN DARK | THE GREEN DARK COLD WAVES | 1 of 2
edition-10 | THE COLD WAVES IRON FREE SLOW | save COLD SLOW | lose IRON FREE | THE IRON FREE COLD WAVES SLOW | 1 of 10
edition-10 | THE COLD WAVES SLOW DRY SECRET | save COLD DRY SECRET | lose SLOW | THE SLOW SECRET WAVES DRY COLD | 1 of 2
edition-10 | THE SECRET WAVES DRY COLD PAST ROUND | save SECRET DRY COLD | lose PAST ROUND | THE PAST ROUND SECRET WAVES DRY COLD | 1 of 2
edition-10 | THE SECRET WAVES DRY COLD CLEAR GIANT | save SECRET DRY COLD | lose CLEAR GIANT | THE SECRET WAVES DRY CLEAR GIANT COLD | 1 of 6
edition-11 | THE FALLS CLEAR FELT IRON | save CLEAR FELT | lose IRON | THE FALLS CLEAR IRON FELT | 1 of 2
edition-11 | THE FALLS CLEAR FELT COLD GLASS | save CLEAR COLD | lose FELT GLASS | THE FALLS CLEAR FELT GLASS COLD | 1 of 6
edition-11 | THE FALLS CLEAR COLD NEAR WILD | save CLEAR COLD | lose NEAR WILD | THE FALLS CLEAR WILD NEAR COLD | 1 of 4
edition-11 | THE FALLS CLEAR COLD PAST FREE DARK | save CLEAR COLD PAST DARK | lose FREE | THE FREE DARK FALLS PAST CLEAR COLD | 1 of 2
edition-11 | THE DARK FALLS PAST CLEAR COLD GRAVE | save DARK PAST CLEAR COLD | lose GRAVE | THE DARK FALLS PAST CLEAR GRAVE COLD | 1 of 2
edition-12 | THE GUARDS SECRET STONE TAME | save SECRET TAME | lose STONE | GUARDS TAME THE STONE SECRET | 1 of 2
edition-12 | GUARDS TAME THE SECRET FELT BLIND | save SECRET FELT BLIND | lose TAME | THE TAME SECRET GUARDS BLIND FELT | 1 of 2
edition-12 | THE SECRET GUARDS BLIND FELT QUIET | save SECRET BLIND FELT | lose QUIET | THE SECRET GUARDS BLIND QUIET FELT | 1 of 2
edition-12 | THE SECRET GUARDS BLIND FELT SALT LIGHT | save SECRET BLIND SALT | lose FELT LIGHT | THE SECRET GUARDS BLIND FELT LIGHT SALT | 1 of 6
edition-12 | THE SECRET GUARDS BLIND SALT OPEN WARM | save SECRET BLIND SALT | lose OPEN WARM | THE SECRET GUARDS BLIND OPEN WARM SALT | 1 of 6
edition-13 | THE FLIES SALT WARM DARK | save DARK | lose SALT WARM | THE SALT WARM DARK FLIES | 1 of 2
edition-13 | THE DARK FLIES OPEN HOLLOW DRY | save OPEN HOLLOW | lose DARK DRY | DARK FLIES OPEN THE DRY HOLLOW | 1 of 6
edition-13 | FLIES OPEN THE HOLLOW LOST NEAR | save OPEN HOLLOW LOST | lose NEAR | THE NEAR HOLLOW LOST OPEN FLIES | 1 of 2
edition-13 | THE HOLLOW LOST OPEN FLIES GRAVE LIGHT | save HOLLOW LOST OPEN LIGHT | lose GRAVE | THE HOLLOW LOST OPEN GRAVE LIGHT FLIES | 1 of 4
edition-13 | THE HOLLOW LOST OPEN LIGHT FLIES IRON | save HOLLOW LOST OPEN IRON | lose LIGHT | THE HOLLOW LOST OPEN LIGHT IRON FLIES | 1 of 4
edition-14 | THE SAILS OPEN TAME BRAVE | save OPEN | lose TAME BRAVE | THE TAME BRAVE SAILS OPEN | 1 of 2
edition-14 | THE SAILS OPEN FREE SALT FELT | save OPEN SALT FELT | lose FREE | THE FREE SALT SAILS OPEN FELT | 1 of 4
edition-14 | THE SALT SAILS OPEN FELT ROSE | save OPEN FELT ROSE | lose SALT | THE SALT ROSE SAILS OPEN FELT | 1 of 2
edition-14 | THE ROSE SAILS OPEN FELT LEFT QUIET | save ROSE OPEN LEFT QUIET | lose FELT | THE ROSE SAILS OPEN FELT QUIET LEFT | 1 of 6
edition-14 | THE ROSE SAILS OPEN QUIET LEFT SLOW | save ROSE OPEN QUIET SLOW | lose LEFT | THE ROSE SAILS OPEN LEFT QUIET SLOW | 1 of 6
edition-15 | THE ROCKS GRAVE GIANT DEEP | save GIANT DEEP | lose GRAVE | THE GRAVE GIANT ROCKS DEEP | 1 of 2
edition-15 | THE GIANT ROCKS DEEP OPEN FAST | save GIANT FAST | lose DEEP OPEN | THE DEEP OPEN GIANT ROCKS FAST | 1 of 4
edition-15 | THE GIANT ROCKS FAST WARM STONE | save GIANT WARM STONE | lose FAST | THE GIANT ROCKS WARM FAST STONE | 1 of 2
edition-15 | THE GIANT ROCKS WARM STONE LIGHT SLOW | save GIANT WARM LIGHT | lose STONE SLOW | THE GIANT ROCKS WARM STONE SLOW LIGHT | 1 of 6
edition-15 | THE GIANT ROCKS WARM LIGHT PAPER LEFT | save GIANT WARM PAPER | lose LIGHT LEFT | THE GIANT ROCKS WARM LIGHT LEFT PAPER | 1 of 6
edition-16 | THE TURNS BLIND TAME CLEAR | save CLEAR | lose BLIND TAME | THE BLIND TAME TURNS CLEAR | 1 of 2
edition-16 | THE TURNS CLEAR SALT QUIET WILD | save CLEAR QUIET WILD | lose SALT | THE SALT WILD TURNS CLEAR QUIET | 1 of 2
edition-16 | THE WILD TURNS CLEAR QUIET GRAVE | save WILD CLEAR QUIET | lose GRAVE | THE WILD TURNS CLEAR GRAVE QUIET | 1 of 2
edition-16 | THE WILD TURNS CLEAR QUIET BRAVE GOLD | save WILD CLEAR QUIET | lose BRAVE GOLD | THE WILD TURNS CLEAR BRAVE GOLD QUIET | 1 of 6
edition-16 | THE WILD TURNS CLEAR QUIET NEAR EMPTY | save WILD CLEAR QUIET | lose NEAR EMPTY | THE WILD TURNS CLEAR EMPTY NEAR QUIET | 1 of 4
edition-17 | THE ROCKS PAST TAME WARM | save WARM | lose PAST TAME | THE PAST TAME ROCKS WARM | 1 of 2
edition-17 | THE ROCKS WARM OLD STILL SILVER | save WARM OLD SILVER | lose STILL | THE OLD WARM STILL SILVER ROCKS | 1 of 2
edition-17 | THE OLD WARM SILVER ROCKS SECRET | save OLD WARM SECRET | lose SILVER | THE OLD WARM SILVER SECRET ROCKS | 1 of 2
edition-17 | THE OLD WARM SECRET ROCKS HOLLOW LOST | save WARM SECRET HOLLOW LOST | lose OLD | THE OLD SECRET LOST WARM HOLLOW ROCKS | 1 of 2
edition-17 | THE SECRET LOST WARM HOLLOW ROCKS BLIND | save SECRET WARM BLIND | lose LOST HOLLOW | THE HOLLOW BLIND WARM LOST SECRET ROCKS | 1 of 1
edition-18 | THE ROCKS ROSE GRAVE WILD | save WILD | lose ROSE GRAVE | THE ROSE GRAVE WILD ROCKS | 1 of 2
edition-18 | THE WILD ROCKS HOLLOW LEFT TAME | save HOLLOW LEFT TAME | lose WILD | WILD ROCKS LEFT TAME THE HOLLOW | 1 of 4
edition-18 | ROCKS LEFT TAME THE HOLLOW QUIET | save TAME HOLLOW QUIET | lose LEFT | THE LEFT HOLLOW ROCKS TAME QUIET | 1 of 2
edition-18 | THE HOLLOW ROCKS TAME QUIET STONE GIANT | save HOLLOW TAME STONE | lose QUIET GIANT | THE HOLLOW ROCKS TAME QUIET GIANT STONE | 1 of 6
edition-18 | THE HOLLOW ROCKS TAME STONE LIGHT CLEAR | save HOLLOW TAME LIGHT | lose STONE CLEAR | THE HOLLOW ROCKS TAME STONE CLEAR LIGHT | 1 of 6
edition-19 | THE SHIPS IRON DEEP GRAVE | save IRON DEEP | lose GRAVE | THE DEEP SHIPS GRAVE IRON | 1 of 3
edition-19 | THE DEEP SHIPS IRON SALT PAPER | save IRON SALT PAPER | lose DEEP | THE DEEP IRON SHIPS SALT PAPER | 1 of 12
edition-19 | THE IRON SHIPS SALT PAPER GOLD | save IRON PAPER GOLD | lose SALT | THE IRON SHIPS PAPER SALT GOLD | 1 of 8
edition-19 | THE IRON SHIPS PAPER GOLD SECRET GREEN | save PAPER SECRET GREEN | lose IRON GOLD | THE IRON GOLD SECRET SHIPS PAPER GREEN | 1 of 6
edition-19 | THE SECRET SHIPS PAPER GREEN EMPTY OLD | save SECRET PAPER GREEN | lose EMPTY OLD | THE SECRET SHIPS PAPER EMPTY OLD GREEN | 1 of 6
edition-20 | THE SAILS DRY LIGHT GRAVE | save GRAVE | lose DRY LIGHT | THE DRY LIGHT GRAVE SAILS | 1 of 2
edition-20 | THE GRAVE SAILS EMPTY CLEAR WILD | save EMPTY WILD | lose GRAVE CLEAR | GRAVE SAILS EMPTY THE CLEAR WILD | 1 of 6
edition-20 | SAILS EMPTY THE WILD NEAR CALM | save EMPTY WILD CALM | lose NEAR | THE NEAR WILD SAILS EMPTY CALM | 1 of 1
edition-20 | THE WILD SAILS EMPTY CALM LOST OPEN | save WILD EMPTY CALM LOST | lose OPEN | THE WILD LOST EMPTY OPEN CALM SAILS | 1 of 4
edition-20 | THE WILD LOST EMPTY CALM SAILS ROSE | save WILD LOST EMPTY ROSE | lose CALM | THE WILD LOST EMPTY CALM ROSE SAILS | 1 of 4
edition-100 | THE BEARS CALM GOLD LOST | save CALM | lose GOLD LOST | THE GOLD LOST BEARS CALM | 1 of 1
edition-100 | THE BEARS CALM FREE GRAVE COLD | save CALM GRAVE COLD | lose FREE | THE FREE GRAVE BEARS CALM COLD | 1 of 2
edition-100 | THE GRAVE BEARS CALM COLD DEEP | save GRAVE CALM COLD | lose DEEP | THE GRAVE BEARS CALM DEEP COLD | 1 of 2
edition-100 | THE GRAVE BEARS CALM COLD BLIND SALT | save GRAVE CALM COLD | lose BLIND SALT | THE GRAVE BEARS CALM BLIND SALT COLD | 1 of 6
edition-100 | THE GRAVE BEARS CALM COLD QUIET OPEN | save GRAVE CALM COLD | lose QUIET OPEN | THE GRAVE BEARS CALM QUIET OPEN COLD | 1 of 6
edition-1000 | THE SHIPS CALM PAST HOLLOW | save PAST HOLLOW | lose CALM | CALM SHIPS HOLLOW THE PAST | 1 of 1
edition-1000 | SHIPS HOLLOW THE PAST DRY GREEN | save HOLLOW DRY GREEN | lose PAST | THE PAST HOLLOW SHIPS DRY GREEN | 1 of 1
edition-1000 | THE HOLLOW SHIPS DRY GREEN IRON | save HOLLOW DRY GREEN | lose IRON | THE HOLLOW SHIPS DRY IRON GREEN | 1 of 2
edition-1000 | THE HOLLOW SHIPS DRY GREEN SALT LIGHT | save HOLLOW DRY SALT | lose GREEN LIGHT | THE HOLLOW SHIPS DRY GREEN LIGHT SALT | 1 of 6
edition-1000 | THE HOLLOW SHIPS DRY SALT SECRET TAME | save HOLLOW DRY SALT | lose SECRET TAME | THE HOLLOW SHIPS DRY SECRET TAME SALT | 1 of 6
edition-65536 | THE FALLS SLOW DARK CALM | save DARK | lose SLOW CALM | THE SLOW CALM DARK FALLS | 1 of 2
edition-65536 | THE DARK FALLS GREEN FREE DRY | save GREEN FREE DRY | lose DARK | THE DARK FALLS FREE DRY GREEN | 1 of 4
edition-65536 | THE FALLS FREE DRY GREEN EMPTY | save FREE DRY GREEN | lose EMPTY | THE FALLS FREE DRY EMPTY GREEN | 1 of 4
edition-65536 | THE FALLS FREE DRY GREEN STONE SILVER | save FREE DRY STONE | lose GREEN SILVER | THE FALLS FREE DRY GREEN SILVER STONE | 1 of 12
edition-65536 | THE FALLS FREE DRY STONE QUIET ROUND | save DRY STONE QUIET ROUND | lose FREE | THE FALLS DRY FREE STONE ROUND QUIET | 1 of 12
edition-1000000 | THE TURNS CALM GIANT OLD | save GIANT | lose CALM OLD | THE CALM GIANT TURNS OLD | 1 of 2
edition-1000000 | THE GIANT TURNS PAPER GOLD BRAVE | save GIANT PAPER GOLD | lose BRAVE | THE GIANT TURNS PAPER BRAVE GOLD | 1 of 2
edition-1000000 | THE GIANT TURNS PAPER GOLD SALT | save GIANT PAPER GOLD | lose SALT | THE GIANT TURNS PAPER SALT GOLD | 1 of 2
edition-1000000 | THE GIANT TURNS PAPER GOLD GREEN DARK | save GIANT PAPER GREEN | lose GOLD DARK | THE GIANT TURNS PAPER GOLD DARK GREEN | 1 of 6
edition-1000000 | THE GIANT TURNS PAPER GREEN LOST STONE | save GIANT PAPER GREEN LOST | lose STONE | THE GIANT LOST PAPER STONE GREEN TURNS | 1 of 4
