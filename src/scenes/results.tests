// What a run leaves in the folder or prints, where several scenes look for it.
import server/scenarios { CommandResult, main_host, read_file }
import ../samples { pixels }

// Returns the name and the contents of every file in the folder.
pub fn files_in(folder: Str) -> List<(Text, Text)> {
  var paths = List<Text>()
  main_host().edit_disk(disk => paths = disk.files.keys())
  paths.sorted().filter_map(path => {
    (copy try path.strip_prefix("{folder}/"), read_file(path) else panic("it was just listed"))
  })
}

pub fn files_of(ids: [Text]) -> List<(Text, Text)> { ids.map(id => ("{id}.fits", pixels(id))) }

pub fn too_many_lost(limit: Int) -> CommandResult {
  CommandResult {
    exit_code: 3,
    stderr: "calframes: too many frames are gone or damaged (--max-lost is {limit}), "
      + "so the archive's downloads may be down\n",
  }
}
