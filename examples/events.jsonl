{"visit": "v1", "at": 0, "type": "open", "layout": "phone", "height": 800}
{"visit": "v1", "at": 5994, "type": "scroll", "y": 180}
{"visit": "v1", "at": 24204, "type": "scroll", "y": 620}
{"visit": "v1", "at": 38824, "type": "scroll", "y": 1100}
{"visit": "v1", "at": 43130, "type": "scroll", "y": 1540}
{"visit": "v1", "at": 60597, "type": "scroll", "y": 2050}
{"visit": "v1", "at": 60997, "type": "scroll", "y": 2270}
{"visit": "v1", "at": 77102, "type": "shift", "block": "breach-photo", "height": 450}
{"visit": "v1", "at": 77502, "type": "scroll", "y": 2870}
{"visit": "v1", "at": 82158, "type": "scroll", "y": 3240}
{"visit": "v1", "at": 94585, "type": "shift", "block": "ad", "height": 0}
{"visit": "v1", "at": 94601, "type": "scroll", "y": 2940}
{"visit": "v1", "at": 95501, "type": "scroll", "y": 3390}
{"visit": "v1", "at": 99252, "type": "scroll", "y": 4110}
{"visit": "v1", "at": 108639, "type": "scroll", "y": 4810}
{"visit": "v1", "at": 117685, "type": "scroll", "y": 5640}
{"visit": "v1", "at": 138140, "type": "scroll", "y": 1000}
{"visit": "v1", "at": 144740, "type": "scroll", "y": 5640}
{"visit": "v1", "at": 147140, "type": "scroll", "y": 6080}
{"visit": "v1", "at": 162399, "type": "scroll", "y": 6460}
{"visit": "v1", "at": 175594, "type": "hide"}
{"visit": "v2", "at": 0, "type": "open", "layout": "phone", "height": 800}
{"visit": "v2", "at": 6851, "type": "scroll", "y": 180}
{"visit": "v2", "at": 29384, "type": "scroll", "y": 620}
{"visit": "v2", "at": 50434, "type": "scroll", "y": 1100}
{"visit": "v2", "at": 55376, "type": "scroll", "y": 1540}
{"visit": "v2", "at": 77158, "type": "scroll", "y": 2050}
{"visit": "v2", "at": 77558, "type": "scroll", "y": 2270}
{"visit": "v2", "at": 97372, "type": "shift", "block": "breach-photo", "height": 450}
{"visit": "v2", "at": 97772, "type": "scroll", "y": 2870}
{"visit": "v2", "at": 103137, "type": "scroll", "y": 3240}
{"visit": "v2", "at": 120238, "type": "shift", "block": "ad", "height": 0}
{"visit": "v2", "at": 121138, "type": "scroll", "y": 3390}
{"visit": "v2", "at": 125681, "type": "scroll", "y": 4110}
{"visit": "v2", "at": 133392, "type": "scroll", "y": 4810}
{"visit": "v2", "at": 145828, "type": "scroll", "y": 5640}
{"visit": "v2", "at": 167199, "type": "scroll", "y": 1000}
{"visit": "v2", "at": 173799, "type": "scroll", "y": 5640}
{"visit": "v2", "at": 176199, "type": "scroll", "y": 6080}
{"visit": "v2", "at": 196174, "type": "scroll", "y": 6460}
{"visit": "v2", "at": 213447, "type": "hide"}
{"visit": "v3", "at": 0, "type": "open", "layout": "desktop", "height": 800}
{"visit": "v3", "at": 7056, "type": "scroll", "y": 580}
{"visit": "v3", "at": 8128, "type": "scroll", "y": 1020}
{"visit": "v3", "at": 11071, "type": "scroll", "y": 1555}
{"visit": "v3", "at": 14756, "type": "shift", "block": "breach-photo", "height": 450}
{"visit": "v3", "at": 15156, "type": "scroll", "y": 1915}
{"visit": "v3", "at": 17539, "type": "shift", "block": "ad", "height": 0}
{"visit": "v3", "at": 17555, "type": "scroll", "y": 1615}
{"visit": "v3", "at": 18455, "type": "scroll", "y": 2270}
{"visit": "v3", "at": 19387, "type": "scroll", "y": 2990}
{"visit": "v3", "at": 21210, "type": "scroll", "y": 3600}
{"visit": "v3", "at": 22974, "type": "scroll", "y": 4325}
{"visit": "v3", "at": 28525, "type": "scroll", "y": 4755}
{"visit": "v3", "at": 30531, "type": "hide"}
{"visit": "v4", "at": 0, "type": "open", "layout": "desktop", "height": 800}
{"visit": "v4", "at": 35413, "type": "scroll", "y": 580}
{"visit": "v4", "at": 39391, "type": "scroll", "y": 1020}
{"visit": "v4", "at": 56817, "type": "hide"}
{"visit": "v5", "at": 0, "type": "open", "layout": "phone", "height": 800, "hidden": true}
{"visit": "v5", "at": 95000, "type": "show"}
{"visit": "v5", "at": 110000, "type": "scroll", "y": 3150}
{"visit": "v5", "at": 116000, "type": "resize", "height": 860}
{"visit": "v5", "at": 119000, "type": "scroll", "y": 3700}
{"visit": "v5", "at": 131000, "type": "hide"}
