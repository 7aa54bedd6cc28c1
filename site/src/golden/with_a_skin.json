{
"evenings":[
{"habitat":{"layout":{"things":[{"kind":"brush","spot":{"x":450,"y":230},"water":0},{"kind":"shelter","spot":{"x":660,"y":570},"water":0},{"kind":"stone","spot":{"x":1030,"y":190},"water":0},{"kind":"brush","spot":{"x":930,"y":260},"water":0},{"kind":"dish","spot":{"x":900,"y":610},"water":3}]},"sky":{"weather":"cool","moon":"dark"}},"snake":{"thirst":420,"hunger":200},"seed":1},
{"habitat":{"layout":{"things":[{"kind":"brush","spot":{"x":300,"y":400},"water":0},{"kind":"shelter","spot":{"x":520,"y":210},"water":0},{"kind":"shelter","spot":{"x":560,"y":590},"water":0},{"kind":"brush","spot":{"x":800,"y":400},"water":0},{"kind":"stone","spot":{"x":560,"y":400},"water":0},{"kind":"dish","spot":{"x":340,"y":540},"water":3}]},"sky":{"weather":"cool","moon":"dark"}},"snake":{"thirst":441,"hunger":380},"seed":1,"edition":"third"},
{"habitat":{"layout":{"things":[{"kind":"brush","spot":{"x":300,"y":400},"water":0},{"kind":"shelter","spot":{"x":520,"y":210},"water":0},{"kind":"shelter","spot":{"x":560,"y":590},"water":0},{"kind":"brush","spot":{"x":800,"y":400},"water":0},{"kind":"stone","spot":{"x":560,"y":400},"water":0},{"kind":"dish","spot":{"x":340,"y":540},"water":3},{"kind":"mouse","spot":{"x":390,"y":290},"water":0}]},"sky":{"weather":"cool","moon":"half"}},"snake":{"thirst":425,"hunger":560},"seed":2,"edition":"third"},
{"habitat":{"layout":{"things":[{"kind":"brush","spot":{"x":300,"y":400},"water":0},{"kind":"shelter","spot":{"x":520,"y":210},"water":0},{"kind":"shelter","spot":{"x":560,"y":590},"water":0},{"kind":"brush","spot":{"x":800,"y":400},"water":0},{"kind":"stone","spot":{"x":560,"y":400},"water":0},{"kind":"dish","spot":{"x":340,"y":540},"water":3}]},"sky":{"weather":"mild","moon":"half"}},"snake":{"thirst":439,"hunger":180,"meals":1},"seed":3,"edition":"third"},
{"habitat":{"layout":{"things":[{"kind":"brush","spot":{"x":300,"y":400},"water":0},{"kind":"shelter","spot":{"x":520,"y":210},"water":0},{"kind":"shelter","spot":{"x":560,"y":590},"water":0},{"kind":"brush","spot":{"x":800,"y":400},"water":0},{"kind":"stone","spot":{"x":560,"y":400},"water":0},{"kind":"dish","spot":{"x":340,"y":540},"water":3}]},"sky":{"weather":"hot","moon":"full"}},"snake":{"thirst":554,"hunger":360,"meals":1},"seed":4,"edition":"third"},
{"habitat":{"layout":{"things":[{"kind":"brush","spot":{"x":300,"y":400},"water":0},{"kind":"shelter","spot":{"x":520,"y":210},"water":0},{"kind":"shelter","spot":{"x":560,"y":590},"water":0},{"kind":"brush","spot":{"x":800,"y":400},"water":0},{"kind":"stone","spot":{"x":560,"y":400},"water":0},{"kind":"dish","spot":{"x":340,"y":540},"water":3},{"kind":"mouse","spot":{"x":390,"y":290},"water":0}]},"sky":{"weather":"hot","moon":"full"}},"snake":{"thirst":582,"hunger":540,"meals":1},"seed":5,"edition":"third"},
{"habitat":{"layout":{"things":[{"kind":"brush","spot":{"x":300,"y":400},"water":0},{"kind":"shelter","spot":{"x":520,"y":210},"water":0},{"kind":"shelter","spot":{"x":560,"y":590},"water":0},{"kind":"brush","spot":{"x":800,"y":400},"water":0},{"kind":"stone","spot":{"x":560,"y":400},"water":0},{"kind":"dish","spot":{"x":340,"y":540},"water":3}]},"sky":{"weather":"hot","moon":"half"}},"snake":{"thirst":608,"shed":{}},"seed":21,"edition":"third"},
{"habitat":{"layout":{"things":[{"kind":"brush","spot":{"x":300,"y":400},"water":0},{"kind":"shelter","spot":{"x":520,"y":210},"water":0},{"kind":"shelter","spot":{"x":560,"y":590},"water":0},{"kind":"brush","spot":{"x":800,"y":400},"water":0},{"kind":"stone","spot":{"x":560,"y":400},"water":0},{"kind":"dish","spot":{"x":340,"y":540},"water":3},{"kind":"moss","spot":{"x":690,"y":500},"water":0}]},"sky":{"weather":"mild","moon":"half"}},"snake":{"thirst":633,"shed":{"night":2}},"seed":24,"edition":"third"},
{"habitat":{"layout":{"things":[{"kind":"brush","spot":{"x":300,"y":400},"water":0},{"kind":"shelter","spot":{"x":520,"y":210},"water":0},{"kind":"shelter","spot":{"x":560,"y":590},"water":0},{"kind":"brush","spot":{"x":800,"y":400},"water":0},{"kind":"stone","spot":{"x":560,"y":400},"water":0},{"kind":"dish","spot":{"x":340,"y":540},"water":3},{"kind":"moss","spot":{"x":690,"y":500},"water":0}]},"sky":{"weather":"cool","moon":"dark"}},"snake":{"thirst":597,"shed":{"night":3,"soaks":1}},"seed":27,"edition":"third"},
{"habitat":{"layout":{"things":[{"kind":"brush","spot":{"x":300,"y":400},"water":0},{"kind":"shelter","spot":{"x":520,"y":210},"water":0},{"kind":"shelter","spot":{"x":560,"y":590},"water":0},{"kind":"brush","spot":{"x":800,"y":400},"water":0},{"kind":"stone","spot":{"x":560,"y":400},"water":0},{"kind":"dish","spot":{"x":340,"y":540},"water":3},{"kind":"stone","spot":{"x":740,"y":230},"water":0},{"kind":"moss","spot":{"x":690,"y":500},"water":0}]},"sky":{"weather":"bitter","moon":"dark"}},"snake":{"thirst":597,"shed":{"night":4,"soaks":2}},"seed":30,"edition":"third"},
{"habitat":{"layout":{"things":[{"kind":"brush","spot":{"x":300,"y":400},"water":0},{"kind":"shelter","spot":{"x":520,"y":210},"water":0},{"kind":"shelter","spot":{"x":560,"y":590},"water":0},{"kind":"brush","spot":{"x":800,"y":400},"water":0},{"kind":"stone","spot":{"x":560,"y":400},"water":0},{"kind":"dish","spot":{"x":340,"y":540},"water":3},{"kind":"stone","spot":{"x":740,"y":230},"water":0}]},"sky":{"weather":"bitter","moon":"half"}},"snake":{"thirst":676,"hunger":180,"segments":1},"seed":11,"edition":"third"},
{"habitat":{"layout":{"things":[{"kind":"brush","spot":{"x":300,"y":400},"water":0},{"kind":"shelter","spot":{"x":520,"y":210},"water":0},{"kind":"shelter","spot":{"x":560,"y":590},"water":0},{"kind":"brush","spot":{"x":800,"y":400},"water":0},{"kind":"stone","spot":{"x":560,"y":400},"water":0},{"kind":"dish","spot":{"x":340,"y":540},"water":3},{"kind":"stone","spot":{"x":740,"y":230},"water":0}]},"sky":{"weather":"bitter","moon":"half"}},"snake":{"thirst":659,"hunger":360,"segments":1},"seed":12,"edition":"third"}],
"readings":[
{"note":"","unmet":["warmth"],"left_mouse":false},
{"note":"","unmet":[],"left_mouse":false},
{"note":"","unmet":[],"left_mouse":false},
{"note":"","unmet":[],"left_mouse":false},
{"note":"","unmet":[],"left_mouse":false},
{"note":"","unmet":[],"left_mouse":false},
{"note":"","unmet":["damp"],"left_mouse":false,"was_shedding":true},
{"note":"","unmet":[],"left_mouse":false,"was_shedding":true},
{"note":"","unmet":[],"left_mouse":false,"was_shedding":true},
{"note":"","unmet":[],"left_mouse":false,"was_shedding":true,"skin":"whole"},
{"note":"","unmet":[],"left_mouse":false},
{"note":"","unmet":[],"left_mouse":false}],
"layout":{"things":[{"kind":"brush","spot":{"x":300,"y":400},"water":0},{"kind":"shelter","spot":{"x":520,"y":210},"water":0},{"kind":"shelter","spot":{"x":560,"y":590},"water":0},{"kind":"brush","spot":{"x":800,"y":400},"water":0},{"kind":"stone","spot":{"x":560,"y":400},"water":0},{"kind":"dish","spot":{"x":340,"y":540},"water":2},{"kind":"stone","spot":{"x":740,"y":230},"water":0}]},"raking":[],"keeps_tracks":false,"trust":2,"replays":11}
