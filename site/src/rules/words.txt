abeam aboard adrift afloat aft ahead ahoy aloft amber anchor angler apple apron ashore astern atlas
atoll awash bacon bait ballast banana banner barge barley barrel basin basket bass bay beach beacon
beam beans beard bell berth bilge biscuit bitter blanket blue boat bold bonnet boom boots bosun
bottle bow brass brave bread breaker breeze bridge brine briny brisk broad bucket bunk buoy butter
cabin cable calm canal candle canoe canvas cape capstan captain cargo carrot cask castle cat catch
chain channel chart cheese chest chilly chips chowder cider clam clear cleat clever cliff clipper
cloud coal coast coat cockle cocoa cod coffee coil cold compass cook copper coral cork cosy course
cove crab crane crate creek creel crest crew crisp cruise curlew current cutter damp dance dark dawn
deck deep delta dinghy dinner diver dock dolphin dory dream drift drizzle drop drum dry duck dune
dusk eager early east easy ebb eddy eel eider ember engine ensign estuary even fair far fast fathom
fender ferry fiddle fin firth fish fjord flag flare fleet float flood flute foam fog foggy fore
fresh frost funnel gale galley gannet gentle ginger glad glass gleam goat gold goose grand granite
green grey grog gulf gull gust gusty haddock hail hake hammock hand harbor hardy hatch haul haven
hawser haze hearty heave heavy helm hemp heron herring high hitch hoist hold home honest honey hook
horizon horn hot hull ice idle inlet iron island isle islet jam jersey jetty jib jolly kayak keel
keen kelp ketch kettle kind kipper kite knot ladder lagoon lake lamp land lantern lash last late
launch lazy ledge lee lemon letter level light lime limpet line linen liner little lobster loch
locker log lone long loop loose lost low lucky mail main map marina mariner marlin marsh mast master
mate melon mermaid merry mild minnow mist misty moon moor morning mud mullet murmur mussel mustard
narrow navy neap near neat net night noon north oak oar oars oats ocean oil old olive onion open
orange orca osprey otter outer oyster paddle pail pale parcel parrot pastry pearl pebble pelican
pennant pepper perch petrel pickle pier pike pilot pine pipe pirate plaice plank pocket point polar
pond pool port porter post potato prawn proud prow puffin pull pulley punt purser quay quick quiet
radar radio raft rail rain raisin ramp rapid rat ration red reed reef reel rigger ripple rise river
roam roar rock roll rope rose rough round route rover rower rudder rum rusty safe sail sailor salmon
salt salty sand sandy sardine scale scallop scarf scone sea seal season seaweed sextant shanty shark
sheep sheet shell shelter shingle ship shoal shore short shrimp signal silent silver siren skate
skiff skipper sky slack sleet slip sloop slow smoke snail snug soap sole sonar song sound soup south
spar spice splash splice sprat spray spring squall squid star steady steam steer stern stew stone
storm stout strait strand stream sturdy sugar summer sun sunrise sunset supper surf surge swan sweet
swell swift tackle tall tanker tar taut tea teal teapot tempest tender tern thunder ticket tidal
tide tidy tiller timber tin tired toast torch tow tower trade travel trawler treacle trim trout true
tug tuna turn turnip turtle twine twist under urchin vessel violet voyage wade wake walrus wander
warm watch water wave weary weather west wet whale wharf wheel whelk whistle white wide wild winch
wind windy winter wool wreck yacht yard yarn yawl young zephyr
