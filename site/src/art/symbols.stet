import ../rules/plan { Kind }

// Each is path data for an outline about a meter across, with its middle at the origin.
pub table symbol(kind: Kind) -> Str {
  :chimney  => "M-48 34V-38H48V34H28V-16H-28V34ZM0 32C-20 28-12 10 0-4 12 10 20 28 0 32Z"
  :stair    => "M-36-48H36V48H-36ZM-36-29H36M-36-10H36M-36 10H36M-36 29H36"
  :pillar   => "M-36-36H36V36H-36ZM-24 0A24 24 0 1 1 24 0 24 24 0 1 1-24 0"
  :oven     => "M-46 34V4A46 44 0 0 1 46 4V34ZM-18 34V12A18 18 0 0 1 18 12V34"
  :trapdoor => "M-38-38H38V38H-38ZM-38-38 38 38M38-38-38 38"
  :well     => "M-46 0A46 46 0 1 1 46 0 46 46 0 1 1-46 0M-26 0A26 26 0 1 1 26 0 26 26 0 1 1-26 0M0-46V-26M0 46V26M-46 0H-26M46 0H26M18 18 33 33M-18 18-33 33M18-18 33-33M-18-18-33-33"
  :oak      => "M0-44A21 21 0 0 1 35-27 21 21 0 0 1 43 10 21 21 0 0 1 19 40 21 21 0 0 1-19 40 21 21 0 0 1-43 10 21 21 0 0 1-35-27 21 21 0 0 1 0-44ZM0 24V-20M0 8 17-9M0 0-15-13"
  :yew      => "M0-54 26-18H13L36 10H20L44 38H-44L-20 10H-36L-13-18H-26ZM0 38V54"
  :dovecote => "M0-52 46-12H32V44H-32V-12H-46ZM-11 22V6A11 11 0 0 1 11 6V22Z"
  :sundial  => "M-18-44H18L44-18V18L18 44H-18L-44 18V-18ZM-16 16 16-24V16Z"
  :pond     => "M-56 4C-58-34-16-42 8-32 34-44 62-18 54 10 46 42 10 32-8 38-30 44-54 30-56 4ZM-30-6Q-20-14-10-6T10-6M-8 14Q2 6 12 14T32 14"
}
