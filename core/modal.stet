// Tracks the settings that stay in force from one block to the next, which G-code calls modal, and
// leaves out the words that would repeat them.

import ./block { Block, Motion, Move, Spin }
import ./length { Length }

// What a program has told the machine so far. None means that the setting could be anything.
pub data State {
  has_modes: Bool = true,  // Those of a program's first line, which give every number its meaning.
  motion: Motion? = none,
  x: Length? = none,
  y: Length? = none,
  z: Length? = none,
  speed: Int? = none,
  is_spindle_on: Bool? = none,
  spindle_level: Int? = none,
  waited: Duration = 0s,  // Since the spindle was last turned off, or the tool was changed.
  tool: Int? = none,
  has_tool_length: Bool = false,  // The length that's applied is known to be the loaded tool's.
}

// What a controller does with a block. The claims rest on this, and the code never calls it.
pub spec fn State.after(self, block: Block) -> State {
  match block {
    :move(move) => State {
      ..self,
      motion: move.motion else @motion,
      x: move.x else @x,
      y: move.y else @y,
      z: move.z else @z,
      speed: move.speed else @speed,
    }
    :spin(spin) => State {
      ..self,
      is_spindle_on: if spin.turns_on { true } else { @is_spindle_on },
      spindle_level: spin.level else @spindle_level,
    }
    :stop_spindle => State {
      ..self,
      is_spindle_on: false,
      waited: if @is_spindle_on == false { @waited } else { 0s },
    }
    :wait(pause) => State { ..self, waited: @waited + pause }
    // A changer or an operator may move the machine and change its settings. Neither starts a
    // spindle, but they may stop one.
    :ask_for_tool(tool, _) | :change_tool(tool) => State {
      has_modes: false,
      is_spindle_on: if @is_spindle_on == false { false } else { none },
      tool,
    }
    :set_modes => State { ..self, has_modes: true }
    :use_tool_length(tool) => State {
      ..self,
      z: none,
      has_tool_length: tool is none or tool == @tool,
    }
  }
}

pub spec fn State.has_no_need_of(self, block: Block) -> Bool {
  next = @after(block)
  match block {
    :move(_) => next.x == @x and next.y == @y and next.z == @z
    :spin(_) | :stop_spindle | :set_modes => next == self
    :wait(pause) => pause <= 0s
    :ask_for_tool(_, _) | :change_tool(_) | :use_tool_length(_) => false
  }
}

pub spec fn State.is_repeated_by(self, block: Block) -> Bool {
  match block {
    :move(move) => (move.motion is not none and move.motion == @motion)
      or (move.x is not none and move.x == @x)
      or (move.y is not none and move.y == @y)
      or (move.z is not none and move.z == @z)
      or (move.speed is not none and move.speed == @speed)
    :spin(spin) => (spin.turns_on and @is_spindle_on == true)
      or (spin.level is not none and spin.level == @spindle_level)
    :stop_spindle => @is_spindle_on == false
    :set_modes => @has_modes
    :wait(_) | :ask_for_tool(_, _) | :change_tool(_) | :use_tool_length(_) => false
  }
}

spec fn differ_only_in_settings(short: Block, full: Block) -> Bool {
  match full {
    :move(move) => short is :move(kept) and kept.to_center == move.to_center
    :spin(spin) => short is :spin(kept) and kept.pause == spin.pause
    :stop_spindle | :wait(_) | :set_modes => short == full
    :ask_for_tool(_, _) | :change_tool(_) | :use_tool_length(_) => short == full
  }
}

// Returns the block without the words that are already in force, and records the rest. Returns none
// if it has nothing to do, so a full circle has to be written as two moves.
pub fn State.shorten(edit self, block: Block) -> Block? {
  claim (result is none) == (old self).has_no_need_of(block)
  claim if result is none { self == old self }

  // The short block has the same effect as the full one, and the record of it is right.
  claim if result is some(short) {
    (old self).after(short) == (old self).after(block) and self == (old self).after(block)
  }

  claim if result is some(short) { differ_only_in_settings(short, block) }
  claim if result is some(short) { not (old self).is_repeated_by(short) }

  match block {
    :move(move) => :move(try @shorten_move(move))
    :spin(spin) => :spin(try @shorten_spin(spin))
    :stop_spindle => {
      if change(edit @is_spindle_on, false) is none { return none }
      @waited = 0s
      block
    }
    :wait(pause) => {
      if pause <= 0s { return none }
      @waited += pause
      block
    }
    :ask_for_tool(tool, _) | :change_tool(tool) => {
      self = State {
        has_modes: false,
        is_spindle_on: if @is_spindle_on == false { false } else { none },
        tool,
      }

      block
    }
    :set_modes => if replace(edit @has_modes, true) { none } else { block }
    :use_tool_length(tool) => {
      @z = none
      @has_tool_length = tool is none or tool == @tool
      block
    }
  }
}

fn State.shorten_move(edit self, move: Move) -> Move? {
  x = change(edit @x, move.x)
  y = change(edit @y, move.y)
  z = change(edit @z, move.z)
  if x is none and y is none and z is none { return none }
  motion = change(edit @motion, move.motion)
  Move { motion, x, y, z, to_center: move.to_center, speed: change(edit @speed, move.speed) }
}

fn State.shorten_spin(edit self, spin: Spin) -> Spin? {
  turns_on = spin.turns_on and change(edit @is_spindle_on, true) is not none
  level = change(edit @spindle_level, spin.level)
  if turns_on or level is not none { Spin { turns_on, level, pause: spin.pause } } else { none }
}

// Updates a setting, and returns the word that's needed for that, if any.
fn change<T: Equal + Plain>(edit setting: T?, wanted: T?) -> T? {
  if wanted is none or wanted == setting { return none }
  setting = wanted
  wanted
}
