// The command line.
import cli
import ./settings { MarginMetres, PumpMetres, Settings, StartLimit }
import ./sim/fault { Fault, Offset }
import ./sim/site { SitePlan }

type RunTime = Duration where it >= 1s, "has to be at least 1s"
type WaterTable = Int where 35 <= it <= 70
type HalfLife = Duration where 1m <= it <= 12h, "has to be from 1m to 12h"
type TankLitres = Int where it >= 500
type DailyLitres = Int where it >= 0
type LoadPercent = Int where 85 <= it <= 115

type Backspin = Duration
  where 1m <= it <= 30m and it.micros() % 1_000_000 == 0,
    "has to be from 1m to 30m, in whole seconds"

// Runs a simulated well pump, and rests the well before it runs dry.
pub type Command =
  | run(folder: cli.File, RunOptions)  // run the pump, keeping the controller's record in FOLDER
  | show(folder: cli.File)  // print the settings and the record that are in FOLDER
  | setup(folder: cli.File, SetupOptions)  // change the settings that are kept in FOLDER
  | clear(folder: cli.File)  // clear the record that's in FOLDER, after a repair

pub Command is cli.Cli

pub data RunOptions {
  quiet: Bool,                   // print only the totals
  time: RunTime = 24h,           // how long to simulate, from midnight
  water_table: WaterTable = 40,  // the depth of the rested water; the pump is at 60 if never set
  refill: HalfLife = 45m,        // how long the well takes to refill halfway
  tank: TankLitres = 5000,       // what the tank holds
  demand: DailyLitres = 20_000,  // what the village draws in a day
  load: LoadPercent = 100,       // the motor's power, against its data sheet
  seed: Int = 1,                 // chooses the noise in the drive's readings
  reset: List<Offset>,           // reset the controller at this time

  // KIND@START or KIND@START+LENGTH, where KIND is closed-valve, leak, dry-season, drought,
  // weak-supply, silent-drive or power-cut
  fault: List<Fault>,
}

pub RunOptions is cli.Cli {
  quiet as "-q --quiet"
  time as "--for TIME"
  water_table as "--water-table METRES"
  refill as "--refill TIME"
  tank as "--tank LITRES"
  demand as "--demand LITRES"
  load as "--load PERCENT"
  reset as "--reset TIME"
  fault as "--fault FAULT"
}

pub fn RunOptions.site_plan(self, settings: Settings) -> SitePlan {
  SitePlan {
    settings,
    water_table: F64(@water_table),
    half_life: @refill,
    tank_litres: F64(@tank),
    daily_demand: F64(@demand),
    load: F64(@load) / 100.0,
    seed: @seed,
    faults: @fault,
    resets: @reset,
  }
}

// An option that's left out keeps its value.
pub data SetupOptions {
  pump_depth: PumpMetres?,  // where the pump hangs; 60 if never set
  margin: MarginMetres?,    // the water left above the pump at a rest; 4 if never set
  starts: StartLimit?,      // the most in any hour; 6 if never set
  backspin: Backspin?,      // the wait before a restart, from 1m to 30m; 2m if never set
}

pub SetupOptions is cli.Cli {
  pump_depth as "--pump-depth METRES"
  margin as "--margin METRES"
  starts as "--starts N"
  backspin as "--backspin TIME"
}

pub fn SetupOptions.is_complete(self) -> Bool {
  @pump_depth is not none and @margin is not none and @starts is not none and @backspin is not none
}

pub fn SetupOptions.applied_to(self, earlier: Settings) -> Settings {
  Settings {
    pump_metres: @pump_depth else earlier.pump_metres,
    margin_metres: @margin else earlier.margin_metres,
    starts_per_hour: @starts else earlier.starts_per_hour,
    backspin_seconds: @backspin?.seconds() else earlier.backspin_seconds,
  }
}
