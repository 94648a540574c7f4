// How the screens put things into words.
import ../../src/roles { Role }

pub table role(role: Role) -> Str {
  :newcomer   => "Newcomer"
  :apprentice => "Apprentice"
  :veteran    => "Veteran"
  :foreman    => "Foreman"
}
