// What the command line asks of every scene's cells, whatever the target.
import ./footprint
import ./grid { Levels }
import ./job { Job }
import ./margin { Margin }
import ./plan { Budget }
import ./scene { Scene }

pub data Terms { budget: Budget, levels: Levels = Levels {}, margin: Margin = 0 }

// A scene's own budget comes before the command line's.
pub fn Terms.job_for(self, scene: Scene) -> Job {
  edges = footprint.edges_of(scene.outline, scene.clouds, @margin)
  Job(edges, scene.budget else @budget, @levels)
}
