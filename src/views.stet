// A region as a viewer sees it.
import json { Json }
import ./cutting
import ./globe { Point, to_degrees }
import ./mercator
import ./pieces { Piece }
import ./state { Region }

// A longitude and a latitude in degrees, or a projected x and y in metres.
pub type Position = (F64, F64)

pub data RegionView is Json {
  id: Text,
  name: Text,
  polygon: List<Position>,
  pieces: List<PieceView>,
}

pub data PieceView { geographic: Figure, projected: Figure }

// A piece in degrees or in metres. `bbox` is west, south, east and north.
pub data Figure is Json { corners: List<Position>, bbox: [F64; 4] }

pub fn RegionView.of(id: Str, region: Region) -> RegionView {
  RegionView {
    id,
    name: region.name,
    polygon: region.polygon.corners.map(in_degrees),
    pieces: cutting.cut(region.polygon).map(piece => {
      PieceView {
        geographic: figure_of(piece, in_degrees),
        projected: figure_of(piece, mercator.project),
      }
    }),
  }
}

fn figure_of(piece: Piece, position_of: fn(Point) -> Position) -> Figure {
  (west, south) = position_of(Point { lon: piece.bounds.west, lat: piece.bounds.south })
  (east, north) = position_of(Point { lon: piece.bounds.east, lat: piece.bounds.north })
  Figure { corners: piece.corners.map(position_of), bbox: [west, south, east, north] }
}

fn in_degrees(point: Point) -> Position { (to_degrees(point.lon), to_degrees(point.lat)) }
