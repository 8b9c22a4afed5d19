// Looking at the simulated machine's files, and changing them as another program might.
import file_details
import io
import server/scenarios { main_host, read_file_bytes, write_file }
import /src/atlas { CoastNumber }
import /src/voyage { Voyage }

pub fn contents_of(file: Str) -> List<u8> { read_file_bytes(file) else panic("{file} is missing") }

pub fn names_in(folder: Path) -> List<Text> {
  main_host().run_function(() => io.list_names(folder) catch e { panic("{e}") })
}

pub fn mode_of(path: Path) -> Int? {
  main_host()
    .run_function(() => file_details.metadata(path, follow: true)?.mode catch e { panic("{e}") })
}

pub fn target_of(link: Path) -> List<u8> {
  main_host().run_function(() => file_details.link_target(link) catch e { panic("{e}") })
}

pub fn rename(from: Path, to: Path) {
  main_host().run_function(() => io.rename(from, to) catch e { panic("{e}") })
}

pub fn make_folder(path: Path) {
  main_host().run_function(() => io.make_folders(path) catch e { panic("{e}") })
}

pub fn make_link(target: Path, at: Path) {
  main_host().run_function(() => file_details.make_symlink(target, at) catch e { panic("{e}") })
}

pub fn set_mode(path: Path, mode: Int) {
  main_host().run_function(() => file_details.chmod(path, mode) catch e { panic("{e}") })
}

// Changes the file "log" as another program might: in place, or by renaming a new file over it.
pub fn overwrite_log(contents: [u8], is_in_place: Bool) {
  write_file(if is_in_place { "log" } else { "new" }, contents)
  if not is_in_place { rename("new", "log") }
}

pub fn voyage_at(current: CoastNumber) -> Voyage { Voyage { current, records: Map() } }
