{
"evenings":[
{"habitat":{"layout":{"things":[{"kind":"brush","spot":{"x":450,"y":230},"water":0},{"kind":"shelter","spot":{"x":660,"y":570},"water":0},{"kind":"stone","spot":{"x":1030,"y":190},"water":0},{"kind":"brush","spot":{"x":930,"y":260},"water":0},{"kind":"dish","spot":{"x":900,"y":610},"water":3}]},"sky":{"weather":"cool","moon":"dark"}},"raking":[],"snake":{"thirst":420,"hunger":200},"seed":1,"edition":"first"},
{"habitat":{"layout":{"things":[{"kind":"brush","spot":{"x":300,"y":400},"water":0},{"kind":"shelter","spot":{"x":520,"y":210},"water":0},{"kind":"shelter","spot":{"x":560,"y":590},"water":0},{"kind":"brush","spot":{"x":800,"y":400},"water":0},{"kind":"stone","spot":{"x":560,"y":400},"water":0},{"kind":"dish","spot":{"x":340,"y":540},"water":3}]},"sky":{"weather":"cool","moon":"dark"}},"raking":[],"snake":{"thirst":441,"hunger":380},"seed":1,"edition":"third"}],
"readings":[
{"note":"","unmet":["warmth"],"left_mouse":false},
{"note":"","unmet":[],"left_mouse":false}],
"layout":{"things":[{"kind":"brush","spot":{"x":300,"y":400},"water":0},{"kind":"shelter","spot":{"x":520,"y":210},"water":0},{"kind":"shelter","spot":{"x":560,"y":590},"water":0},{"kind":"brush","spot":{"x":800,"y":400},"water":0},{"kind":"stone","spot":{"x":560,"y":400},"water":0},{"kind":"dish","spot":{"x":340,"y":540},"water":3},{"kind":"mouse","spot":{"x":390,"y":290},"water":0}]},"raking":[],"trust":2,"replays":0}
