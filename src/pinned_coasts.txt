1 Headwaters: car 1/4 cat 1/4 dog 1/2
2 Three Ways: eel 1/3 fen 1/3 mist 1/6 mud 1/6
3 The Old Channel: rain 1/6 RIVER 1/6 rock 1/6 sea 1/2
4 Word's End: SEA 1/4 seal 1/4 SET 1/2
5 The Staircase: cliff 1/2 sand 1/4 stair 1/8 STONE 1/16 storm 1/16
6 Two Marshes: heron 1/3 MARSH 1/9 mist 1/9 moss 1/9 REED 1/6 rush 1/6
7 Five Fingers: sail 1/5 SHELL 1/10 shoal 1/10 silt 1/5 spate 1/15 spit 1/15 SPRAY 1/15 surf 1/5
8 Close Neighbors: boat 1/2 clam 1/6 cove 1/6 CRAB 1/12 CRANE 1/24 crank 1/24
9 The Pearl Beds: PEA 1/18 PEAR 1/36 PEARL 1/36 peat 1/18 pier 1/6 pool 1/6 tide 1/2
10 The Great Fan: bay 1/6 BRINE 1/24 brink 1/24 BROOK 1/12 gull 1/3 wade 1/18 WATER 1/18 wave 1/18 weir 1/6
11 The Silver Reach: downy 1/2 QUAFF 1/8 QUARK 1/16 quart 1/16 quote 1/4
12 The Far Sound: BOUND 1/6 brief 1/12 brim 1/12 gunk 1/3 SALVE 1/3
13 The Far Lagoon: SCAM 1/16 scamp 1/16 SCARY 1/8 scowl 1/4 stand 1/2
14 The Silver Bight: EURO 1/2 rag 1/24 RAGE 1/24 RATIO 1/12 rime 1/6 rote 1/6
15 The Far Sound: RAM 1/6 ramp 1/6 relay 1/3 RUMBA 1/9 RUPEE 1/9 ruse 1/9
16 The Silver Reach: APHID 1/2 loam 1/24 LOAMY 1/24 loser 1/12 LOT 1/12 lymph 1/4
17 The Amber Lagoon: boss 1/2 QUACK 1/12 quark 1/24 QUART 1/24 QUEEN 1/12 quest 1/12 quirk 1/6
18 The Silver Reach: FLAIR 1/3 nadir 1/9 NET 1/18 nexus 1/18 noose 1/9 SLAP 1/6 slay 1/6
19 The Broken Sands: plain 1/48 plait 1/48 plate 1/24 PLOW 1/12 POWER 1/6 ten 1/3 UMBER 1/3
20 The Broken Marshes: hag 1/12 HAS 1/36 HASH 1/36 haste 1/36 HENNA 1/6 holly 1/12 holy 1/12 SAD 1/2
21 The Silver Shoals: clump 1/2 FACE 1/18 FARM 1/18 FAT 1/36 fate 1/36 fiber 1/12 FIBRE 1/12 foam 1/6
22 The Quiet Flats: city 1/3 mat 1/48 MATE 1/48 MATH 1/48 MATTE 1/48 maxim 1/12 merge 1/6 PRY 1/3
23 The Amber Shoals: jay 1/8 jeans 1/16 jeep 1/32 JEER 1/32 jibe 1/8 JUMBO 1/16 jump 1/32 JUMPY 1/32 STERN 1/2
24 The Misty Flats: BALE 1/2 SHIRT 1/12 shock 1/36 shoo 1/36 SHOW 1/36 shy 1/12 spar 1/8 SPILL 1/16 spilt 1/16
25 The Misty Lagoon: FLIRT 1/3 METAL 1/3 oaf 1/18 oak 1/36 OAKEN 1/36 oar 1/18 opt 1/24 optic 1/24 OPUS 1/12
26 The Windy Flats: dam 1/8 damp 1/8 DEAD 1/4 LEAST 1/6 lieu 1/6 load 1/12 LOUSE 1/48 lousy 1/48 LOUT 1/24
27 The Misty Sound: PENAL 1/4 punk 1/8 puny 1/8 RACER 1/18 rack 1/18 RACY 1/18 reuse 1/12 REV 1/12 rupee 1/6
28 The Far Sound: ahead 1/9 atom 1/27 atone 1/27 ATOP 1/27 AVID 1/18 AVOW 1/18 sheer 1/6 SHOWY 1/6 vow 1/3
29 The Broken Marshes: bacon 1/24 bare 1/24 BIRD 1/12 blow 1/12 OUST 1/4 plod 1/4 THAT 1/16 THAW 1/16 this 1/8
30 The Tangled Sands: MAPLE 1/4 mild 1/8 mile 1/8 RAMP 1/6 RIDER 1/12 rig 1/36 rigid 1/36 rigor 1/36 ROAR 1/6
31 The Tangled Marshes: budge 1/9 BURLY 1/27 BURNT 1/27 burr 1/27 bus 1/18 bust 1/18 papa 1/6 PAPAL 1/6 SWIPE 1/3
32 The Far Sound: harpy 1/8 haze 1/16 hazy 1/16 hex 1/4 PALE 1/12 past 1/24 PASTA 1/24 PIGGY 1/6 PONY 1/6
33 The Sunken Reach: cite 1/6 CUB 1/12 CUBE 1/12 sandy 1/18 SANG 1/18 shave 1/9 SPORE 1/18 sprig 1/18 ugly 1/3
34 The Tangled Marshes: rebus 1/18 rebut 1/18 reedy 1/27 REEF 1/27 REEK 1/27 rev 1/9 STUMP 1/3 XENON 1/6 xylem 1/6
35 The Broken Shoals: RATTY 1/2 yaw 1/16 YAWL 1/16 YEAH 1/24 yell 1/48 yelp 1/48 YET 1/24 yip 1/8 yours 1/8
36 The Windy Reach: BET 1/4 BORE 1/8 BOTCH 1/16 both 1/16 SEED 1/6 sow 1/6 staid 1/24 stall 1/24 stern 1/12
37 The Silver Flats: HOB 1/2 tempt 1/4 thaw 1/16 thief 1/48 third 1/48 this 1/48 THOSE 1/16 THROB 1/32 THROW 1/32
38 The Broken Flats: DREW 1/6 drug 1/6 MUTED 1/3 tease 1/18 terse 1/18 thief 1/27 THIN 1/27 this 1/27 TRULY 1/9
39 The Quiet Marshes: BOWEL 1/4 BRA 1/24 BRAVE 1/48 bravo 1/48 broil 1/12 brute 1/12 slate 1/4 STALE 1/8 stark 1/8
40 The Quiet Flats: baron 1/12 bossy 1/24 BOUGH 1/48 BOUND 1/48 briny 1/12 EEL 1/8 EVOKE 1/8 flu 1/4 icy 1/4
41 The Windy Sound: DANK 1/3 GNAT 1/12 gnome 1/12 GRAPE 1/6 HANG 1/9 heft 1/36 hefty 1/36 helix 1/18 hiss 1/9
42 The Silver Sound: day 1/2 MAIZE 1/12 male 1/36 mall 1/36 malt 1/36 MEDAL 1/12 media 1/24 MEDIC 1/24 MIST 1/6
43 The Misty Reach: alarm 1/16 ALAS 1/16 ALIAS 1/24 alike 1/24 alive 1/24 aloe 1/16 ALONE 1/16 alpha 1/8 COW 1/2
44 The Quiet Marshes: PALE 1/24 panic 1/48 PANSY 1/48 parch 1/48 parka 1/48 PAST 1/24 PLUS 1/6 prop 1/6 stake 1/2
45 The Quiet Marshes: FLOE 1/2 LIEU 1/6 load 1/24 loin 1/24 long 1/24 LOON 1/48 loose 1/48 LUCK 1/12 lurid 1/12
46 The Windy Marshes: flag 1/16 flake 1/32 FLAKY 1/32 FLOCK 1/8 fresh 1/4 rant 1/12 RAP 1/12 RID 1/6 row 1/6
47 The Amber Lagoon: day 1/3 her 1/12 HIKE 1/24 hiker 1/24 HOBBY 1/12 HUE 1/24 humus 1/24 JIFFY 1/6 joke 1/6
48 The Tangled Marshes: FLIRT 1/8 FLOCK 1/8 grown 1/4 handy 1/4 seedy 1/12 STOIC 1/48 stomp 1/48 STUB 1/24 sushi 1/12
49 The Quiet Lagoon: GIANT 1/6 GUARD 1/36 GUAVA 1/36 GUM 1/54 gumbo 1/54 gummy 1/54 guru 1/18 vibe 1/3 wade 1/3
50 The Silver Sound: bay 1/6 BAYOU 1/6 gamut 1/3 ZANY 1/12 ZESTY 1/12 zilch 1/12 zonal 1/48 zone 1/48 ZOOM 1/24
51 The Windy Shoals: BORE 1/48 bored 1/48 borne 1/24 bound 1/12 BOWL 1/12 KNEE 1/4 vale 1/8 valid 1/8 WHISK 1/4
52 The Broken Marshes: ELF 1/18 ELITE 1/18 erect 1/18 ERROR 1/18 exist 1/9 lane 1/6 lore 1/12 LOSE 1/12 quote 1/3
53 The Quiet Flats: DARE 1/24 DARN 1/24 day 1/12 dine 1/6 dunce 1/12 dunk 1/12 GRUNT 1/4 gush 1/8 GUSTO 1/8
54 The Far Sands: bent 1/6 BLAZE 1/24 BLESS 1/48 blew 1/48 BLOCK 1/24 blue 1/24 boom 1/12 boost 1/12 RIB 1/2
55 The Misty Marshes: bowl 1/6 BRIBE 1/6 buck 1/18 buggy 1/36 BUGLE 1/36 bun 1/18 fan 1/8 FANG 1/8 FAR 1/4
56 The Misty Lagoon: mock 1/8 MOO 1/8 mop 1/16 MOPED 1/16 mound 1/48 mount 1/48 mourn 1/24 MOUTH 1/24 MULE 1/2
57 The Tangled Sands: MERE 1/48 merge 1/48 MERIT 1/48 mesh 1/32 messy 1/32 MINI 1/8 MOVER 1/8 muddy 1/8 tower 1/2
58 The Quiet Flats: jetty 1/2 KEEN 1/8 KICK 1/8 KNACK 1/24 knell 1/48 knelt 1/48 KNOWN 1/24 koala 1/16 koi 1/16
59 The Far Sound: bleed 1/18 blend 1/18 BLISS 1/9 BLOND 1/9 dose 1/3 SNAIL 1/6 SWEDE 1/12 swill 1/24 swim 1/24
60 The Broken Shoals: aloof 1/4 chair 1/24 CHASE 1/48 CHASM 1/48 chord 1/12 CHUM 1/12 MUTED 1/4 stink 1/8 sue 1/8
61 The Tangled Shoals: FLAK 1/6 flank 1/6 PEEL 1/9 piggy 1/9 prank 1/54 pray 1/54 PREY 1/27 pro 1/27 TAUT 1/3
62 The Amber Flats: amass 1/3 BED 1/6 blast 1/6 sick 1/18 SIGMA 1/36 SIGN 1/36 STAVE 1/18 strum 1/18 sure 1/9
63 The Sunken Marshes: CAB 1/36 CABLE 1/36 CANOE 1/36 canon 1/36 carve 1/18 chair 1/12 CHEST 1/12 croon 1/6 greet 1/2
64 The Sunken Flats: badly 1/12 baron 1/12 BRAT 1/54 brave 1/54 brawn 1/54 bread 1/18 BRINY 1/18 BURP 1/6 CANON 1/2
65 The Broken Bight: bet 1/9 BLACK 1/18 BLOW 1/18 bow 1/18 BOWL 1/18 clash 1/6 CLUMP 1/12 clung 1/12 logo 1/3
66 The Amber Lagoon: neigh 1/8 NEWS 1/8 nude 1/4 way 1/6 wedge 1/6 WIDE 1/18 WIN 1/36 wine 1/36 WIT 1/18
67 The Tangled Shoals: damp 1/15 deign 1/30 DEITY 1/30 DILL 1/15 DOOM 1/15 drill 1/15 helix 1/6 hell 1/6 NACHO 1/3
68 The Tangled Reach: CHOP 1/6 COAST 1/6 OAF 1/27 oaken 1/27 oat 1/54 oath 1/54 ORDER 1/9 ounce 1/9 yard 1/3
69 The Tangled Bight: amp 1/24 ample 1/48 amply 1/48 APPLY 1/12 arena 1/12 FROM 1/4 PROXY 1/4 weld 1/8 WHIR 1/8
70 The Tangled Marshes: hewn 1/6 HOARD 1/18 HOLE 1/36 HOLLY 1/36 howdy 1/18 idle 1/9 IOTA 1/9 iris 1/9 pilot 1/3
71 The Quiet Shoals: HOLLY 1/8 HORN 1/8 jaunt 1/16 JERKY 1/32 JEST 1/32 joke 1/16 jump 1/16 sty 1/4 tired 1/4
72 The Windy Sands: EARL 1/4 funny 1/4 HAIKU 1/12 HAIL 1/12 hair 1/24 hairy 1/24 lop 1/16 LOPE 1/16 lorry 1/8
73 The Quiet Flats: bail 1/2 GAVE 1/4 glade 1/16 glee 1/16 glib 1/48 GLIDE 1/48 GLINT 1/48 GLOB 1/32 glory 1/32
74 The Far Sound: MACAW 1/48 mace 1/48 MACHO 1/48 madam 1/16 make 1/32 maker 1/32 MAR 1/16 mope 1/4 ROLL 1/2
75 The Silver Bight: cola 1/12 COLT 1/12 coop 1/6 spree 1/3 VEER 1/18 VEIL 1/18 vile 1/18 VILLA 1/18 vole 1/9
76 The Tangled Marshes: FOND 1/2 peek 1/18 PEG 1/18 pet 1/54 petal 1/54 PETTY 1/54 pip 1/12 PIPER 1/12 prawn 1/6
77 The Sunken Reach: known 1/3 PAL 1/9 plant 1/18 PLAZA 1/18 pulpy 1/18 putt 1/36 PUTTY 1/36 twang 1/6 TWIG 1/6
78 The Quiet Sands: poll 1/9 pooch 1/27 POOL 1/27 poor 1/27 pose 1/18 POSSE 1/18 solar 1/6 SON 1/6 VIAL 1/3
79 The Sunken Sound: beset 1/6 best 1/6 SAMBA 1/9 shiny 1/18 SHREW 1/18 stool 1/18 STRUM 1/36 STRUT 1/36 view 1/3
80 The Sunken Bight: CLEAN 1/6 cleat 1/6 graph 1/3 UGH 1/18 ugly 1/18 unfit 1/9 URBAN 1/27 urge 1/27 URN 1/27
81 The Far Lagoon: into 1/6 INTRO 1/6 mine 1/3 RACE 1/9 rein 1/9 RIB 1/27 rid 1/54 ride 1/54 RING 1/27
82 The Sunken Sound: dais 1/54 daisy 1/54 DASH 1/27 DAY 1/27 dean 1/9 dizzy 1/9 icing 1/3 JINX 1/6 JIVE 1/6
83 The Broken Sands: folio 1/4 FOX 1/8 foxy 1/8 kaput 1/10 keg 1/10 kin 1/10 KNEEL 1/20 KNOLL 1/20 KUDOS 1/10
84 The Quiet Sound: faint 1/36 faith 1/36 FAULT 1/18 flash 1/18 fluke 1/18 FORUM 1/9 MULCH 1/3 wry 1/6 WRYLY 1/6
85 The Quiet Bight: GRIT 1/3 keen 1/6 kiosk 1/18 KISS 1/18 kit 1/36 KITTY 1/36 PASTY 1/9 pray 1/9 pylon 1/9
86 The Windy Marshes: drawn 1/3 flak 1/12 fleck 1/24 flew 1/24 FUEL 1/6 spook 1/18 SPOT 1/18 SUMO 1/9 SWEDE 1/9
87 The Misty Shoals: dream 1/6 DRESS 1/6 memo 1/3 WEEDY 1/12 weepy 1/12 WORD 1/36 wordy 1/36 wore 1/18 WORM 1/18
88 The Silver Reach: focal 1/6 fort 1/12 forte 1/12 GIFT 1/3 OFF 1/9 OGLE 1/9 onion 1/27 onto 1/27 ONUS 1/27
89 The Quiet Bight: awl 1/3 lure 1/3 peak 1/9 penal 1/27 PENCE 1/27 PENNY 1/27 PERK 1/36 perky 1/36 PERM 1/18
90 The Tangled Marshes: EARL 1/3 pro 1/6 prom 1/6 screw 1/18 SCRUB 1/18 shore 1/36 SHORN 1/36 shy 1/18 SOLO 1/9
91 The Misty Shoals: LOAM 1/3 SOAP 1/3 wane 1/18 wave 1/36 waver 1/36 WAX 1/54 waxen 1/54 WAXY 1/54 whiff 1/6
92 The Windy Shoals: FAINT 1/48 FAITH 1/48 fancy 1/24 favor 1/24 FIZZ 1/16 fizzy 1/16 FOGGY 1/8 frill 1/8 tomb 1/2
93 The Quiet Shoals: imbue 1/6 IRE 1/12 IRON 1/12 shack 1/18 shape 1/18 snipe 1/9 STICK 1/18 stile 1/18 WET 1/3
94 The Far Sands: down 1/8 downy 1/8 ENEMY 1/12 even 1/24 EVERY 1/24 exam 1/12 LOAD 1/4 triad 1/8 TRIAL 1/8
95 The Broken Marshes: HEAD 1/3 per 1/12 pixel 1/12 POLKA 1/48 POLL 1/48 port 1/24 pushy 1/12 weary 1/6 WET 1/6
96 The Far Reach: BONY 1/6 busy 1/6 nag 1/3 tail 1/12 tipsy 1/12 TRUTH 1/12 TUBE 1/24 TURF 1/48 turn 1/48
97 The Amber Shoals: FAULT 1/24 faun 1/48 FAUNA 1/48 filth 1/12 foul 1/12 FUNGI 1/12 idle 1/3 ski 1/6 SKILL 1/6
98 The Sunken Reach: beat 1/3 EVE 1/6 even 1/12 EVENT 1/12 skein 1/9 SKIM 1/36 SKIMP 1/36 skit 1/18 skunk 1/9
99 The Sunken Marshes: brake 1/3 gland 1/12 GLOB 1/48 GLOBE 1/48 glow 1/24 GRIEF 1/12 grimy 1/12 mix 1/6 MIXER 1/6
100 The Silver Flats: DATA 1/3 fit 1/9 foray 1/27 FORE 1/27 fork 1/27 fugue 1/18 fuzz 1/36 FUZZY 1/36 LAPSE 1/3
1000 The Misty Sound: PIER 1/12 piper 1/12 PRAM 1/18 pride 1/18 prude 1/36 prune 1/36 SLAT 1/3 yolk 1/6 YOUR 1/6
1000000 The Windy Reach: COLT 1/3 earn 1/18 EASY 1/18 EPOXY 1/9 evade 1/18 evict 1/36 evil 1/36 IMBUE 1/6 incur 1/6
1000000000000 The Windy Marshes: AMUSE 1/2 begin 1/18 belly 1/18 berth 1/18 blitz 1/12 BLUFF 1/36 blunt 1/36 BLURB 1/36 BRAT 1/6
9223372036854775807 The Broken Shoals: snuff 1/9 stole 1/54 store 1/54 STUN 1/27 sty 1/54 STYLE 1/54 SUPER 1/9 tiara 1/3 YELL 1/3
