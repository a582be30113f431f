// The plan for one game. Only this module can change it, so its claims hold everywhere.
import ./player { Player }

pub type Plan { pub readonly players: List<Player> = [] }
  claim shirts_differ(@players), "two players have the same shirt"

// Why a change wasn't made.
pub type Refusal = shirt_taken(Player)

spec fn shirts_differ(players: [Player]) -> Bool {
  every i in 0..players.size {
    every j in 0..players.size { i == j or players[i].shirt != players[j].shirt }
  }
}

pub fn Plan.new() -> Plan { Plan {} }

pub fn Plan.add_player(edit self, player: Player) {
  claim fails == (old @players).any(other => other.shirt == player.shirt)
  claim if succeeds { @players == old @players + [player] } else { self == old self }

  if @players.first_where(other => other.shirt == player.shirt) is some(wearer) {
    fail Refusal.shirt_taken(wearer)
  }

  @players.push(player)
}
