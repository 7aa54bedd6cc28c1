{
"evenings":[
{"habitat":{"layout":{"things":[{"kind":"brush","spot":{"x":450,"y":230},"water":0},{"kind":"shelter","spot":{"x":660,"y":570},"water":0},{"kind":"stone","spot":{"x":1030,"y":190},"water":0},{"kind":"brush","spot":{"x":930,"y":260},"water":0},{"kind":"dish","spot":{"x":900,"y":610},"water":3}]},"sky":{"weather":"cool","moon":"dark"}},"raking":[],"snake":{"heat":2600,"thirst":420,"hunger":200,"fear":0},"seed":1,"edition":"first"},
{"habitat":{"layout":{"things":[{"kind":"brush","spot":{"x":300,"y":400},"water":0},{"kind":"shelter","spot":{"x":520,"y":210},"water":0},{"kind":"shelter","spot":{"x":560,"y":590},"water":0},{"kind":"brush","spot":{"x":800,"y":400},"water":0},{"kind":"stone","spot":{"x":560,"y":400},"water":0},{"kind":"dish","spot":{"x":340,"y":540},"water":3}]},"sky":{"weather":"cool","moon":"dark"}},"raking":[],"snake":{"heat":2600,"thirst":441,"hunger":380,"fear":0},"seed":1,"edition":"second"},
{"habitat":{"layout":{"things":[{"kind":"brush","spot":{"x":300,"y":400},"water":0},{"kind":"shelter","spot":{"x":520,"y":210},"water":0},{"kind":"shelter","spot":{"x":560,"y":590},"water":0},{"kind":"brush","spot":{"x":800,"y":400},"water":0},{"kind":"stone","spot":{"x":560,"y":400},"water":0},{"kind":"dish","spot":{"x":340,"y":540},"water":3},{"kind":"mouse","spot":{"x":390,"y":290},"water":0}]},"sky":{"weather":"cool","moon":"half"}},"raking":[],"snake":{"heat":2600,"thirst":425,"hunger":560,"fear":0},"seed":2,"edition":"second"},
{"habitat":{"layout":{"things":[{"kind":"brush","spot":{"x":300,"y":400},"water":0},{"kind":"shelter","spot":{"x":520,"y":210},"water":0},{"kind":"shelter","spot":{"x":560,"y":590},"water":0},{"kind":"brush","spot":{"x":800,"y":400},"water":0},{"kind":"stone","spot":{"x":560,"y":400},"water":0},{"kind":"dish","spot":{"x":340,"y":540},"water":3}]},"sky":{"weather":"mild","moon":"half"}},"raking":[],"snake":{"heat":2600,"thirst":439,"hunger":180,"fear":0},"seed":3,"edition":"second"},
{"habitat":{"layout":{"things":[{"kind":"brush","spot":{"x":300,"y":400},"water":0},{"kind":"shelter","spot":{"x":520,"y":210},"water":0},{"kind":"shelter","spot":{"x":560,"y":590},"water":0},{"kind":"brush","spot":{"x":800,"y":400},"water":0},{"kind":"stone","spot":{"x":560,"y":400},"water":0},{"kind":"dish","spot":{"x":340,"y":540},"water":3}]},"sky":{"weather":"hot","moon":"full"}},"raking":[],"snake":{"heat":2600,"thirst":554,"hunger":360,"fear":0},"seed":4,"edition":"second"},
{"habitat":{"layout":{"things":[{"kind":"brush","spot":{"x":300,"y":400},"water":0},{"kind":"shelter","spot":{"x":520,"y":210},"water":0},{"kind":"shelter","spot":{"x":560,"y":590},"water":0},{"kind":"brush","spot":{"x":800,"y":400},"water":0},{"kind":"stone","spot":{"x":560,"y":400},"water":0},{"kind":"dish","spot":{"x":340,"y":540},"water":3},{"kind":"mouse","spot":{"x":390,"y":290},"water":0}]},"sky":{"weather":"hot","moon":"full"}},"raking":[],"snake":{"heat":2600,"thirst":582,"hunger":540,"fear":0},"seed":5,"edition":"second"},
{"habitat":{"layout":{"things":[{"kind":"brush","spot":{"x":300,"y":400},"water":0},{"kind":"shelter","spot":{"x":520,"y":210},"water":0},{"kind":"shelter","spot":{"x":560,"y":590},"water":0},{"kind":"brush","spot":{"x":800,"y":400},"water":0},{"kind":"stone","spot":{"x":560,"y":400},"water":0},{"kind":"dish","spot":{"x":340,"y":540},"water":3}]},"sky":{"weather":"hot","moon":"half"}},"raking":[],"snake":{"heat":2600,"thirst":608,"hunger":180,"fear":0},"seed":6,"edition":"second"},
{"habitat":{"layout":{"things":[{"kind":"brush","spot":{"x":300,"y":400},"water":0},{"kind":"shelter","spot":{"x":520,"y":210},"water":0},{"kind":"shelter","spot":{"x":560,"y":590},"water":0},{"kind":"brush","spot":{"x":800,"y":400},"water":0},{"kind":"stone","spot":{"x":560,"y":400},"water":0},{"kind":"dish","spot":{"x":340,"y":540},"water":3}]},"sky":{"weather":"mild","moon":"half"}},"raking":[],"snake":{"heat":2600,"thirst":613,"hunger":360,"fear":0},"seed":7,"edition":"second"},
{"habitat":{"layout":{"things":[{"kind":"brush","spot":{"x":300,"y":400},"water":0},{"kind":"shelter","spot":{"x":520,"y":210},"water":0},{"kind":"shelter","spot":{"x":560,"y":590},"water":0},{"kind":"brush","spot":{"x":800,"y":400},"water":0},{"kind":"stone","spot":{"x":560,"y":400},"water":0},{"kind":"dish","spot":{"x":340,"y":540},"water":3},{"kind":"mouse","spot":{"x":390,"y":290},"water":0}]},"sky":{"weather":"cool","moon":"dark"}},"raking":[],"snake":{"heat":2600,"thirst":591,"hunger":540,"fear":0},"seed":8,"edition":"second"}
],
"readings":[
{"note":"","unmet":["warmth"],"left_mouse":false},
{"note":"","unmet":[],"left_mouse":false},
{"note":"","unmet":[],"left_mouse":false},
{"note":"","unmet":[],"left_mouse":false},
{"note":"","unmet":[],"left_mouse":false},
{"note":"","unmet":[],"left_mouse":false},
{"note":"","unmet":[],"left_mouse":false},
{"note":"","unmet":[],"left_mouse":false}
],
"layout":{"things":[{"kind":"brush","spot":{"x":300,"y":400},"water":0},{"kind":"shelter","spot":{"x":520,"y":210},"water":0},{"kind":"shelter","spot":{"x":560,"y":590},"water":0},{"kind":"brush","spot":{"x":800,"y":400},"water":0},{"kind":"stone","spot":{"x":560,"y":400},"water":0},{"kind":"dish","spot":{"x":340,"y":540},"water":2}]},
"raking":[],
"trust":2,
"replays":7
}
