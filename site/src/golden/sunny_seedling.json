{"week":5,"sill":[{"id":1,"name":"Pebble","origin":"From a shop's packet","since":0,"care":{"water":"steady","light":"full_sun"},"plant":{"genes":{"bud":6,"speed":5,"color":4,"blush":5,"point":5},"stem":{"leaves":[{"angle":0,"height":0,"bud":4000},{"angle":180,"height":0,"bud":4000},{"angle":90,"height":3029,"bud":3630},{"angle":270,"height":3918,"bud":3520},{"angle":90,"height":6288,"bud":3221},{"angle":270,"height":6991,"bud":3131},{"angle":39,"height":8883,"bud":2885},{"angle":199,"height":9449,"bud":2810},{"angle":315,"height":10984,"bud":2603},{"angle":110,"height":11447,"bud":2540},{"angle":224,"height":12709,"bud":2365},{"angle":20,"height":13092,"bud":2311},{"angle":131,"height":14143,"bud":2161},{"angle":291,"height":14463,"bud":2114},{"angle":38,"height":15346,"bud":1984},{"angle":203,"height":15617,"bud":1943},{"angle":309,"height":16366,"bud":1829},{"angle":115,"height":16596,"bud":1793},{"angle":224,"height":17235,"bud":1691},{"angle":27,"height":17432,"bud":1659},{"angle":148,"height":17981,"bud":1569},{"angle":302,"height":18151,"bud":1541},{"angle":74,"height":18626,"bud":1461},{"angle":224,"height":18774,"bud":1436},{"angle":0,"height":19054,"bud":1387},{"angle":148,"height":19316,"bud":1341},{"angle":285,"height":19440,"bud":1319},{"angle":61,"height":19789,"bud":1255},{"angle":209,"height":20004,"bud":1216},{"angle":340,"height":20216,"bud":1216},{"angle":118,"height":20322,"bud":1216},{"angle":266,"height":20534,"bud":1216},{"angle":36,"height":20852,"bud":1216},{"angle":173,"height":20958,"bud":1216},{"angle":317,"height":21276,"bud":1216},{"angle":95,"height":21382,"bud":1216},{"angle":231,"height":21488,"bud":1216}],"tip":{"height":21700,"bud":1216}},"weeks":[{"care":{"water":"steady","light":"bright"},"leaf_count":2,"tip":{"height":0,"bud":4000},"pattern":"too_young"},{"care":{"water":"steady","light":"full_sun"},"leaf_count":8,"tip":{"height":10498,"bud":2669},"pattern":"too_young"},{"care":{"water":"steady","light":"full_sun"},"leaf_count":16,"tip":{"height":15617,"bud":1943},"pattern":"irregular"},{"care":{"water":"steady","light":"full_sun"},"leaf_count":22,"tip":{"height":18473,"bud":1487},"pattern":"irregular"},{"care":{"water":"steady","light":"full_sun"},"leaf_count":30,"tip":{"height":20216,"bud":1216},"pattern":"irregular"},{"care":{"water":"steady","light":"full_sun"},"leaf_count":37,"tip":{"height":21700,"bud":1216},"pattern":"irregular"}]},"rooted":[]},null,null,null,null,null,null,null],"almanac":{"specimens":[]},"next_id":2}
