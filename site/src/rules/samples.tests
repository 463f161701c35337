// Things that the tests of several modules start from.
import ./terrain { Terrain }
import ./trail { Bearer, Trail }
import ./vector { xy }

// Agnes and Consuelo are the tall ones.
pub fn level_trail() -> Trail {
  Trail {
    length: 3000,
    bearers: [
      Bearer { character: :agnes, limit: 10 },
      Bearer { character: :basil, limit: 12 },
      Bearer { character: :consuelo, limit: 8 },
      Bearer { character: :derek, limit: 10 },
    ],
    terrain: Terrain { waypoints: [xy(0.0, 0.0)] },
  }
}
