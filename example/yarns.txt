#16161a Black
#4a4d55 Charcoal
#8b8f96 Pewter
#c9cbcd Silver
#f7f5ee Snow
#efdfbb Cream
#fbe38a Butter
#f4b731 Marigold
#ee8330 Pumpkin
#f3a77c Apricot
#e2604c Coral
#b3202c Holly red
#6e1a2c Claret
#eba7b8 Blush
#c2527f Raspberry
#7b4585 Plum
#a58fc7 Lilac
#3d2c63 Aubergine
#1b2447 Navy
#2b4d9b Cobalt
#5b8fc9 Cornflower
#a9d0e6 Sky
#1d5f6e Petrol
#3aa39a Lagoon
#a7d3b0 Mint
#7aa843 Apple
#2f6b3a Fern
#173a2b Spruce
#77743a Olive
#c39a62 Camel
#8a5532 Chestnut
#45291e Peat
