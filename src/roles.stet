// The people who make the game.
import json { Json }

pub type Role = editor | author | translator

pub data Teammate is Json { role: Role }
