// The lines below the trees. None of them affects the exit code.
import printf
import ./archive { Loss }
import ./collector { Collection }
import ./engineering_log { UnlistedKind }
import ./exposures { Frame, Id }

pub fn draw(collection: Collection) -> Text {
  lines = collection.unlisted_kinds.keys().sorted().map(each => unlisted_kind_line(each))
    + collection.tally.lost.map((id, loss) => loss_line(id, loss))
    + collection.unused.map(id => unused_line(id))
    + collection.doubtful_images.map(
      id => doubtful_image_line(collection.plan.entry(id).frame.value)
    )
  lines.join("") + summary(collection)
}

fn unlisted_kind_line(unlisted: UnlistedKind) -> Text {
  (instrument, kind) = unlisted
  "The rules for {instrument} have no kind \"{printf.replace_control_chars(kind)}\", "
    + "so a change that spoils it spoils every kind.\n"
}

fn loss_line(id: Id, loss: Loss) -> Text { "Left out {id}: {loss.description}.\n" }

fn unused_line(id: Id) -> Text { "Preferred frame {id} wasn't used.\n" }

fn doubtful_image_line(image: Frame) -> Text {
  "{image.id} was taken as an image, but its kind is {image.kind}. "
    + "To prefer it, write --prefer {image.id}.\n"
}

fn summary(collection: Collection) -> Text {
  images = collection.images.size.with_noun("image", "images")
  frames = collection.tally.in_tree.with_noun("frame", "frames")
  "{images}, {collection.count_incomplete().with_commas()} incomplete. "
    + "{frames}, {collection.tally.downloaded.with_commas()} newly downloaded.\n"
}
