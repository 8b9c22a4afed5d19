abbey abbot abide able abode about above abuse abyss ace ache acid acorn acre acrid act actor acute
adage adapt add adder adept admit ado adobe adopt adore adorn adult afar affix afoot aft after again
agate age aged agent agile aglow ago agony agree ahead ahoy aid aide ail aim air airy aisle ajar
akin alarm alas album alder ale alert algae alias alibi alien align alike alive all allay alley
allot allow alloy ally alms aloe aloft alone along aloof aloud alpha also altar alter alto amass
amaze amber amble amen amend amid amiss among amp ample amply amuse and anew angel anger angle angry
angst ankle annex annoy annul anon ant ante antic anvil any aorta apart ape apex aphid app apple
apply apron apt aptly aqua arc arch are area arena argue aria arid arise ark arm army aroma arose
array arrow arson art ash ashen aside ask askew asp aspen asset ate atlas atoll atom atone atop
attic audio audit aunt aura auto avail avert avid avoid avow await awake award aware awash away awe
awful awl awoke awry axe axiom axis axle aye azure
babe baby back bacon bad badge badly bag bagel baggy bail bait bake baker bald bale balk ball balm
balmy ban banal band bane bang banjo bank bar barb bard bare barge bark barn baron base bash basic
basil basin basis bask bass baste bat batch bath bathe baton bawl bay bayou beach bead beady beak
beam bean bear beard beast beat bed bee beech beef beefy been beep beer beet befit beg began begin
begun beige being belch bell belly below belt bench bend bent beret berry berth beset best bet beta
bevel bias bib bible bid bide big bike bile bilge bill bin bind binge bingo birch bird birth bison
bit bite black blade blame bland blank blare blast blaze bleak bleat bled bleed bleep blend bless
blew blimp blind blink blip bliss blitz bloat blob bloc block blog bloke blond blood bloom blot blow
blown blue bluff blunt blur blurb blurt blush boa boar board boast boat bob bode body bog boggy
bogus boil bold bolt bomb bond bone bongo bonus bony boo book boom boon boost boot booth bore bored
born borne boss bossy botch both bough bound bout bow bowel bowl box boxer boy bra brace brag braid
brain brake bran brand brash brass brat brave bravo brawl brawn bray bread break bred breed brew
briar bribe brick bride brief brim brine bring brink briny brisk broad broil broke brood brook broom
broth brow brown brunt brush brute buck bud buddy budge buff bug buggy bugle build built bulb bulge
bulk bulky bull bully bump bumpy bun bunch bung bunk bunny buoy burly burn burnt burp burr burst
bury bus bush bushy bust busy but buy buyer buzz bye byte
cab cabin cable cacao cache cad cadet cafe cage cagey cairn cake calf call calm cam came camel cameo
camp can canal candy cane canny canoe canon cap cape caper car carat card care cargo carol carp
carry cart carve case cash cask cast caste cat catch cater cause cave caw cease cedar cede cell
cello cent chafe chaff chain chair chalk champ chant chaos chap char chard charm chart chase chasm
chat cheap cheat check cheek cheep cheer chef chess chest chew chewy chic chick chide chief child
chili chill chime chimp chin china chip chirp chive choir choke chomp chop chord chore chose chow
chuck chug chum chunk churn chute cider cigar cinch cite city civic civil clack clad claim clam
clamp clan clang clank clap clash clasp class claw clay clean clear cleat clef cleft clerk click
cliff climb cling clink clip cloak clock clod clog clone close clot cloth cloud clout clove clown
club cluck clue clump clung clunk coach coal coast coat coax cob cobra cocoa cod code cog coil coin
cola cold colon color colt coma comb come comet comfy comic comma con conch cone coo cook cool coop
cop cope copy coral cord core cork corn corny cost cosy cot couch cough could count coup court cove
coven cover covet cow cower cowl coy cozy crab crack craft crag cram cramp crane crank crash crass
crate crave crawl craze crazy creak cream creed creek creep crepe crept cress crest crew crib cried
crime crimp crisp croak crock crone crony crook croon crop cross crow crowd crown crude cruel crumb
crush crust crux cry crypt cub cube cubic cud cue cuff cull cult cumin cup cur curb curd cure curio
curl curly curry curse curt curve curvy cusp cut cute cyan cycle cynic
dab dad daft daily dairy dais daisy dale dally dam dame damp dance dandy dank dare dark darn dart
dash data date datum daub daunt dawn day daze dead deaf deal dealt dean dear death debit debt debug
debut decaf decal decay deck decor decoy decry deed deem deep deer defer deft defy deign deity delay
deli dell delta delve demo demon den denim dense dent deny depot depth derby desk deter deuce devil
dew dial diary dice dicey did die died diet dig digit dike dill dim dime dimly din dine diner ding
dingo dingy diode dip dire dirge dirt dirty disc disco dish disk ditch ditto ditty diva divan dive
diver dizzy dock dodge dodgy dodo doe does dog dogma doing dole doll dolly dome don done donor donut
doom door dose dot dote doubt dough dour douse dove dowdy dowel down downy dowry doze dozen drab
draft drag drain drake dram drama drank drape draw drawl drawn dread dream dress drew dried drift
drill drink drip drive droll drone drool droop drop dross drove drown drug druid drum dry dryer dual
dub duck duct dud dude due duel duet dug duke dull duly dumb dummy dump dunce dune dung dunk duo
dupe dusk dusky dust dusty duty duvet dwarf dwell dwelt dye dying
each eager eagle ear earl early earn earth ease easel east easy eat eaten eater eaves ebb ebony echo
eddy edge edgy edict edify edit eel eerie egg ego egret eight eject eke elate elbow elder elect
elegy elf elfin elite elk elm elope else elude elves email embed ember emery emit empty emu enact
end endow enemy enjoy ennui ensue enter entry envoy envy eon epic epoch epoxy equal equip era erase
erect erode err error erupt essay ether ethic ethos euro evade eve even event ever every evict evil
evoke ewe ewer exact exalt exam excel exert exile exist exit expel expo extol extra exude exult eye
fable face facet fact fad fade fail faint fair fairy faith fake fall false fame fan fancy fang far
farce fare farm fast fat fatal fate fatty fault faun fauna favor fawn fax faze fear feast feat fed
fee feed feel feet feign feint fell felon felt femur fen fence fend feral fern ferry feta fetch
fetid feud fever few fewer fez fib fiber fibre field fiend fiery fife fifth fifty fig fight file
fill filly film filmy filth fin final finch find fine fir fire firm first fish fishy fist fit five
fix fixed fizz fizzy fjord flag flail flair flak flake flaky flame flan flank flap flare flash flask
flat flaw flax flay flea fleck fled flee fleet flesh flew flex flick flier fling flint flip flirt
flit float flock floe flog flood floor flop flora floss flour flout flow flown flu flue fluff fluid
fluke flume flung flunk flush flute flux fly flyer foal foam foamy focal focus foe fog foggy foil
foist fold folio folk folly fond font food fool foot for foray force ford fore forge forgo fork form
fort forte forth forty forum foul found fount four fowl fox foxy foyer frail frame frank fraud fray
freak free fresh fret friar fried frill frisk frock frog from frond front frost froth frown froze
fruit fry fudge fuel fugue full fully fume fun fund fungi funk funky funny fur furl furry fury fuse
fuss fussy fuzz fuzzy
gab gaffe gag gaily gain gait gal gala gale gall game gamer gamma gamut gang gap gape garb gas gash
gasp gate gaudy gauge gaunt gauze gave gavel gawk gawky gaze gear gecko geek geese gel gem gene
genie genre gent genus germ get ghost ghoul giant giddy gift gig gild gill gilt gin gird girl girth
gist give given giver gizmo glad glade gland glare glass glaze gleam glean glee glen glib glide
glint gloat glob globe gloom glory gloss glove glow glue glum glut glyph gnash gnat gnaw gnome gnu
goad goal goat gob god godly goes going gold golf gone gong goo good gooey goof goofy goose gore
gorge gorse gory gosh got gouge gourd gout gown grab grace grade graft grail grain gram grand grant
grape graph grasp grass grate grave gravy gray graze great grebe greed green greet grew grey grid
grief grill grim grime grimy grin grind grip gripe grit groan grog groom grope gross group grout
grove grow growl grown grub gruel gruff grump grunt guard guava guess guest guide guild guile guilt
guise gulch gulf gull gully gulp gum gumbo gummy gun gunk guppy guru gush gust gusto gusty gut guy
gym
habit hack had hag haiku hail hair hairy hake hale half hall halo halt halve ham hand handy hang
happy hard hardy hare hark harm harp harpy harsh has hash haste hasty hat hatch hate haul haunt have
haven havoc hawk hay haze hazel hazy head heady heal heap hear heard heart heat heath heave heavy
hedge heed heel heft hefty heir heist held helix hell hello helm help hem hemp hen hence henna her
herb herd here hero heron hers hew hewn hex hey hid hide high hike hiker hill hilly hilt him hind
hinge hint hip hippo hire his hiss hit hitch hive hoard hoary hoax hob hobby hoe hog hoist hold hole
holly holy home hone honey honk honor hood hoof hook hoop hoot hop hope horde horn horse hose host
hot hotel hotly hound hour house hovel hover how howdy howl hub hue huff hug huge hula hulk hull hum
human humid humor hump humus hunch hung hunk hunt hurl hurry hurt hush husk husky hut hutch hydra
hyena hymn hype
ibex ibis ice iced icing icon icy idea ideal idiom idiot idle idler idly idol idyll iffy igloo ilk
ill image imbue imp impel imply inane inbox inch incur index inept inert infer info ingot ink inky
inlay inlet inn inner input inset into intro ion iota irate ire iris irk iron irony isle islet issue
itch itchy item its ivory ivy
jab jack jade jaded jail jam jamb jar jaunt jaw jay jazz jazzy jeans jeep jeer jelly jerk jerky jest
jet jetty jewel jib jibe jiffy jig jilt jinx jive job jog join joint joist joke joker jolly jolt jot
joule joust jowl joy judge judo jug juice juicy jumbo jump jumpy junk juror jury just jut jute
kale kaput karma kayak kazoo kebab keel keen keep keg kelp ken kept kerb ketch key khaki kick kid
kill kiln kilo kilt kin kind king kink kiosk kiss kit kite kitty kiwi knack knave knead knee kneel
knell knelt knew knife knit knob knock knoll knot know known koala koi krill kudos
lab label labor lace lack lacy lad laden ladle lady lag lager laid lain lair lake lamb lame lamp
lance land lane lanky lap lapel lapse larch lard large lark larva laser lash lass lasso last latch
late later latex lathe latte laud laugh lava law lawn lax lay layer laze lazy lea leach lead leaf
leafy leak leaky lean leant leap leapt learn lease leash least leave led ledge lee leech leek leer
left leg legal lemon lemur lend lens lent less lest let levee level lever levy liar libel lice lick
lid lie lied lieu life lift light like liken lilac lilt lily limb limbo lime limit limp line linen
liner lingo link lint lion lip lisp list lit liter lithe litre live liver livid llama load loaf loam
loamy loan loath lob lobby lobe local loch lock locus lode lodge loft lofty log logic logo loin loll
lone loner long look loom loon loop loopy loose loot lop lope lord lore lorry lose loser loss lost
lot lotus loud louse lousy lout love lover low lower lowly loyal lucid luck lucky lug lull lump
lumpy lunar lunch lung lunge lurch lure lurid lurk lush lust lute lye lying lymph lynx lyre lyric
macaw mace macho macro mad madam made madly magic magma maid mail maim main maize major make maker
male mall malt mambo man mane mango mangy mania manic manly manor many map maple mar march mare mark
marry marsh mart mash mask mason mass mast mat match mate math matte maul mauve maw maxim may maybe
mayor maze mead meal mealy mean meant meat meaty medal media medic meek meet meld melee melon melt
memo men mend menu meow mercy mere merge merit merry mesa mesh mess messy met metal meter metre
metro mew mica mice micro mid midge midst might mild mile milk milky mill mime mimic mince mind mine
miner mini mink minor mint minty minus mire mirth miser miss mist misty mite mitt mix mixed mixer
moan moat mob mocha mock mode model modem mogul moist molar mold mole molt mom money monk month moo
mood moody moon moor moose moot mop mope moped moral more morph moss mossy most motel moth motif
motor motto mould mound mount mourn mouse mousy mouth move mover movie mow mower mown much muck
mucky mucus mud muddy muff mug muggy mulch mule mull mum mummy munch mural murk murky muse mush
mushy music musk musky must musty mute muted mutt myrrh myth
nab nacho nadir nag nail naive naked name nanny nap nape nasal nasty natal natty naval nave navel
navy nay neap near neat neck need needy neigh neon nerd nerdy nerve nervy nest net never new newer
newly news newt next nexus nib nice nicer niche nick niece nifty nigh night nil nine ninja ninth nip
nippy nit noble nobly nod node noise noisy nomad none nook noon noose nope nor norm north nose nosy
not notch note noted noun nova novel now nude nudge null numb nun nurse nut nutty nylon nymph
oaf oak oaken oar oasis oat oath obey oboe occur ocean ochre octet odd oddly odds ode odor odour off
offal offer oft often ogle ogre ohm oil oily oink okay okra old olden older olive omega omen omit
once one onion only onset onto onus onyx ooze opal open opera opine opt optic opus oral orb orbit
orca order ore organ other otter ouch ought ounce our ours oust out outdo outer oval ovary oven over
overt owe owing owl owlet own owner oxbow oxen oxide ozone
pace pack pact pad paddy pagan page paid pail pain paint pair pal pale pall palm pan panda pane
panel pang panic pansy pant pants papa papal paper par parch pare park parka parry parse part party
pass past pasta paste pasty pat patch path patio patty pause pave paw pawn pay pea peace peach peak
peal pear pearl peat peaty pecan peck pedal peek peel peep peer peg pelt pen penal pence penny peony
pep per perch peril perk perky perm pert pesky pest pesto pet petal petty pew phase phone phony
photo piano pick picky pie piece pier piety pig piggy pike pile pill pilot pin pinch pine ping pink
pint pious pip pipe piper pique pit pitch pith pithy pity pivot pixel pixie pizza place plaid plain
plait plan plane plank plant plate play plaza plea plead pleat plod plop plot plow ploy pluck plug
plum plumb plume plump plus plush ply poach pod poem poet point poise poke poker polar pole polka
poll polo polyp pomp pond pony pooch pool poor pop pope poppy porch pore pork port pose poser posh
posse post posy pot pouch pound pour pout power pox pram prank prawn pray preen prep press prey
price prick pride prim prime print prior prism privy prize pro probe prod prom prone prong proof
prop prose proud prove prow prowl proxy prude prune pry psalm pub puck pudgy puff puffy pug pull
pulp pulpy pulse puma pump pun punch punk punt puny pup pupa pupil puppy pure puree purge purr purse
push pushy put putt putty pylon pyre
quack quad quaff quail quake qualm quark quart quash quay queen quell query quest queue quick quid
quiet quill quilt quip quirk quit quite quiz quota quote
rabbi rabid race racer rack racy radar radio raft rag rage raid rail rain rainy raise rake rally ram
ramp ran ranch rang range rank rant rap rapid rapt rare rash rasp raspy rat rate ratio ratty rave
raven raw ray rayon raze razor reach react read ready real realm ream reap rear rebel rebus rebut
recap recur red redo reed reedy reef reek reel ref refer refit regal reign rein relax relay relic
rely remit remix rend renew rent repay repel reply rerun reset resin rest retro retry reuse rev
revel revue rhino rhyme rib rice rich rid ride rider ridge rife rifle rift rig right rigid rigor
rile rill rim rime rind ring rink rinse riot rip ripe ripen rise risen riser risk risky rite rival
river rivet roach road roam roar roast rob robe robin robot rock rocky rod rode rodeo roe rogue role
roll romp roof rook room roomy roost root rope rose rosy rot rota rote rotor rouge rough round rouse
rout route rove rover row rowan rowdy rower royal rub ruby ruddy rude rue ruff rug rugby ruin rule
ruler rum rumba rummy rumor rump run rune rung runny runt rupee rural ruse rush rusk rust rusty rut
rye
saber sable sac sack sad sadly safe safer sag saga sage said sail saint sake salad sale salon salsa
salt salty salve salvo samba same sand sandy sane sang sank sap sari sash sassy sat satin sauce
saucy sauna save saver savor savvy saw say scab scald scale scalp scaly scam scamp scan scant scar
scare scarf scary scene scent scoff scold scone scoop scoot scope score scorn scour scout scowl
scram scrap scree screw scrub scrum scuba scuff scull scum sea seal seam sear seat sect sedan sedge
see seed seedy seek seem seen seep seer seize self sell send sense sent sepia serf serif serum serve
set setup seven sever sew sewer sewn shack shade shady shaft shake shaky shale shall sham shame
shank shape shard share shark sharp shave shawl she sheaf shear shed sheen sheep sheer sheet shelf
shell shift shin shine shiny ship shire shirk shirt shoal shock shod shoe shone shoo shook shoot
shop shore shorn short shot shout shove show shown showy shred shrew shrub shrug shun shunt shush
shut shy shyly sick side sidle siege sieve sift sigh sight sigma sign silk silky sill silly silo
silt silty sin since sine sinew sing singe sink sinus sip sir sire siren sit sitar site six sixth
sixty size skate skein skew ski skid skier skiff skill skim skimp skin skip skirt skit skulk skull
skunk sky slab slack slain slake slam slang slant slap slash slat slate slaw slay sled sleek sleep
sleet slept slew slice slick slid slide slim slime slimy sling slink slip slit slob sloe slog sloop
slop slope slosh slot sloth slow slug slum slump slung slunk slur slurp slush sly slyly smack small
smart smash smear smell smelt smile smirk smite smith smock smog smoke smoky smug snack snag snail
snake snap snare snarl sneak sneer snide sniff snip snipe snob snoop snore snort snout snow snowy
snub snuff snug soak soap soapy soar sob sober sock sod soda sofa soft soggy soil solar sold sole
solid solo solve some son sonar song sonic soon soot sooty sop sore sorry sort soul sound soup sour
south sow sown soy spa space spade spam span spar spare spark spasm spat spate spawn speak spear
speck sped speed spell spelt spend spent spew spice spicy spike spiky spill spilt spin spine spiny
spire spit spite splat splay split spoil spoke spoof spook spool spoon spore sport spot spout sprat
spray spree sprig spry spud spun spur spurn spurt spy squad squat squib squid stab stack staff stag
stage staid stain stair stake stale stalk stall stamp stand stank star stare stark start stash state
stave stay stead steak steal steam steed steel steep steer stem step stern stew stick stiff stile
still stilt sting stink stint stir stoat stock stoic stoke stole stomp stone stony stood stool stoop
stop store stork storm story stout stove stow strap straw stray strew strip strum strut stub stuck
stud study stuff stump stun stung stunk stunt sty style suave sub such suck suds sue suede suet
sugar suit suite sulk sulky sully sum sumo sump sun sung sunk sunny sup super sure surf surge surly
sushi swab swam swamp swan swap swarm swat swath sway swear sweat swede sweep sweet swell swept
swift swig swill swim swine swing swipe swirl swish swoon swoop sword swore sworn swum swung sync
syrup
tab tabby table taboo tacit tack tacky taco tact tad taffy tag tail taint take taken taker talc tale
talk tall tally talon tame tamp tan tang tango tangy tank tap tape taper tapir tar tardy tarn tarot
tarp tarry tart task taste tasty tatty taunt taut tawny tax taxi tea teach teak teal team tear teary
tease tech teddy tee teem teen teeth tell tempo tempt ten tend tenet tenor tense tent tenth tepid
term tern terse test testy text than thank that thaw the thee theft their them theme then there
these they thick thief thigh thin thing think third this thorn those thou three threw throb throw
thrum thud thug thumb thump thus thy thyme tiara tibia tic tick tidal tide tidy tie tied tier tiff
tiger tight tilde tile till tilt time timer timid tin tine tinge tinny tint tiny tip tipsy tire
tired titan tithe title toad toast today toe tofu toga toil token told toll tomb tome ton tonal tone
tongs tonic tonne too took tool toot tooth top topaz topic torch tore torn torso toss tot total tote
totem touch tough tour tout tow towel tower town toxic toxin toy trace track tract trade trail train
trait tram tramp trap trash trawl tray tread treat tree trek trend triad trial tribe trick tried
trill trim trio trip tripe trite trod troll troop trope trot trout trove truce truck true truly
trump trunk truss trust truth try tsar tub tuba tubby tube tuber tuck tuft tug tulip tummy tuna tune
tuner tunic turbo turf turn tusk tutor tutu twang tweak tweed tweet twice twig twin twine twirl
twist twit two tying type typo tyre
udder ugh ugly ulcer ulna ultra umber uncle uncut under undid undo undue unfit unify union unit
unite unity unlit untie until unto unzip upend upon upper upset urban urge urn usage use used user
usher using usual usurp utter
vague vain vale valet valid valor value valve van vane vapid vapor vary vase vast vat vault veal
veer vegan veil vein vend venom vent venue verb verge verse verve very vest vet veto vex vexed via
vial vibe vicar vice video vie view vigil vigor vile villa vim vine vinyl viola viper viral virus
visa vise visit visor vista vital vivid vixen vocal vodka vogue voice void vole volt vote voter
vouch vow vowel vying
wacky wad wade wader wafer waft wag wage wager wagon waif wail waist wait waive wake waken walk wall
waltz wan wand wane want war ward ware warm warn warp wart warty wary was wash wasp waste watch
water watt wave waver wavy wax waxen waxy way weak wean wear weary weave web wed wedge wee weed
weedy week weep weepy weft weigh weir weird weld well welt went wept were west wet whack whale wham
wharf what wheat wheel whelk when where whet whey which whiff while whim whine whip whir whirl whisk
whist white whiz who whoa whole whom whoop whorl whose why wick wide widen wider widow width wield
wife wig wild will wilt wily wimp win wince winch wind windy wine wing wink wipe wiper wire wiry
wise wiser wish wisp wispy wit witch with witty wives woe wok woke woken wolf woman womb women won
wonky woo wood woody woof wool woozy word wordy wore work world worm worn worry worse worst worth
would wound wove woven wow wrap wrath wreak wreck wren wrest wring wrist writ write wrong wrote
wrung wry wryly
xenon xylem
yacht yak yam yank yap yard yarn yaw yawl yawn yeah year yearn yeast yell yelp yen yes yet yeti yew
yield yip yodel yoga yogi yoke yokel yolk yore you young your yours youth yowl yucca yule yummy yurt
zany zap zeal zebra zen zero zest zesty zilch zinc zing zip zippy zonal zone zoo zoom
